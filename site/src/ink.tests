fn solid(inks: [Ink]) -> Color { overprint(inks.map(ink => Film { ink, cover: full_cover })) }

test "paper shows where there's no ink" {
  expect overprint([]) == paper
  expect overprint(Ink.all.map(ink => Film { ink, cover: 0 })) == paper
}

test "a solid ink has the color of the light that it lets through" {
  // These are 253 × 0.01^(1/1.8), 249 × 0.45^(1/1.8) and 240 × 0.88^(1/1.8).
  expect solid([:cyan]) == Color { red: 20, green: 160, blue: 224 }
}

test "pairs of inks make red, green and blue" {
  red = solid([:magenta, :yellow])
  expect red.red > 220 and red.green < 40 and red.blue < 40
  green = solid([:cyan, :yellow])
  expect green.red < 40 and green.green > 130 and green.blue < 40
  blue = solid([:cyan, :magenta])
  expect blue.red < 40 and blue.green < 40 and blue.blue > 100
}

test "another film never lightens a pixel" (films: List<Film>, extra: Film) {
  before = overprint(films)
  after = overprint(films + [extra])
  expect after.red <= before.red and after.green <= before.green and after.blue <= before.blue
}
