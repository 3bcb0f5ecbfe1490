import test_tabs { open_tab, role }

test "the page shows the parrot's black pupil" with test_tabs {
  tab = open_tab("/")

  // Other inks show through the pinholes of the black screen, so this takes an average.
  reds = List.filled_by(10, i => tab.color_at(role(:img, "The print"), 338.0 + F64(i), 229.0).r)
  expect reds.sum() / 10 < 60
}
