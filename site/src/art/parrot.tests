test "the macaw has a red crown, a pale beak, a black pupil and a blue wing" {
  picture = portrait()
  crown = picture.tint_at(point(560.0, 200.0))
  expect crown.magenta > 0.7 and crown.yellow > 0.6 and crown.cyan < 0.4
  expect picture.tint_at(point(230.0, 340.0)).black < 0.15
  expect picture.tint_at(point(452.0, 300.0)).black > 0.9
  expect picture.tint_at(point(740.0, 960.0)).cyan > 0.6
}
