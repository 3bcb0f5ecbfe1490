// One tick of the rubber's motion. The rig runs it on its sheets, and trials run it on copies.
import ./cling { Bonds }
import ./hand { Hand }
import ./sheet { Sheet, pins_held }

pub fn move_sheets(edit sheets: [Sheet], bonds: Bonds, hands: Map<Int, Hand>) {
  // No hand, bond or swing moves the rubber under a pin.
  claim every i in 0..sheets.size { pins_held(old sheets[i], sheets[i]) }

  bonds.close(edit sheets)
  for _, hand in hands { sheets[Int(hand.ink)].feel(hand.grip) }
  for edit sheet in sheets { sheet.swing() }
}
