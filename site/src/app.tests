import test_tabs { css, open_tab, wait }

test "the wheel is drawn, with its kick drum just short of the top" with test_tabs {
  tab = open_tab("/")
  tab.resize(1000, 620)
  wait(50ms)

  // The hub is at (320, 353), and the drum is 53 pixels from it, a sixteenth of a lap to the left.
  color = tab.color_at(css("canvas"), 300.0, 304.0)
  expect (color.r, color.g, color.b) == (255, 84, 112)
}
