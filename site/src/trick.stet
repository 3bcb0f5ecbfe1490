// Things to try, which unseen hands perform on fresh sheets.
import math { pi }
import ./grip { Pose }
import ./hand { Hold, Leaving }
import ./ink { Ink }
import ./mesh
import ./point { Point, point }
import ./rig { Rig }
import ./stack { Stack }
import ./thumb

pub table Trick | label: Str {
  ripples       | "Ripples"
  rosettes      | "Rosettes"
  bands         | "Bands"
  strum         | "Strum"
  peel          | "Peel"
}

// A hand that moves slowly to a pose, and then lets go or leaves a pin.
data Move { ink: Ink, hold: Hold, at: Point, goal: Pose, pace: F64 = 1.6, leaving: Leaving }

const and_pin = Leaving { seconds: 3.0, leaves_pin: true }

fn pull(ink: Ink, at: Point, by: Point, leaving: Leaving) -> Move {
  Move { ink, hold: :pull, at, goal: Pose { shift: by }, leaving }
}

fn twist(ink: Ink, at: Point, degrees: F64) -> Move {
  Move { ink, hold: :twist, at, goal: Pose { turn: degrees.to_radians() }, leaving: and_pin }
}

fn Trick.moves(self) -> List<Move> {
  match self {
    :ripples => [pull(:black, point(620.0, 430.0), point(44.0, 0.0), Leaving { seconds: 2.2 })]
    :rosettes => [
      twist(:black, point(500.0, 500.0), 4.0),
      twist(:cyan, point(680.0, 300.0), -3.0),
      twist(:magenta, point(330.0, 720.0), -3.0),
    ]
    :bands => [
      pull(:black, point(200.0, 700.0), point(0.0, 34.0), and_pin),
      pull(:black, point(780.0, 280.0), point(0.0, -34.0), and_pin),
    ]
    :peel => [
      Move {
        ..pull(:black, point(500.0, 380.0), point(260.0, 200.0), Leaving { seconds: 4.0 }),
        pace: 0.4,
      },
    ]
    :strum => Ink.all.map(ink => {
      turn = F64(Int(ink))
      pull(ink, mesh.middle, point(70.0, 0.0).turned(turn * pi / 2.0), Leaving {
        seconds: 1.2 + 0.3 * turn,
      })
    })
  }
}

pub fn Trick.set_up(self) -> Rig {
  var rig = Rig()
  if self == :peel {
    thumb.rub(edit rig, Stack(), point(390.0, 270.0), point(520.0, 380.0))
  }

  for move in @moves() {
    hand = rig.grab(move.ink, move.at, move.hold, pace: move.pace)
    rig.steer(hand, move.goal)
    rig.let_go(hand, leaving: move.leaving)
  }

  rig
}
