import test_tabs { css }
import ./helpers { expect_apart_and_inside, open_small, phones, resize }

with test_tabs

test "the whole lobby is in view on a phone, with or without bests" {
  window = each(phones)
  tab = open_small()
  resize(tab, window)
  best = `{"points":12345,"stars":3}`
  for courses in ["", ["soundcheck", "overpass", "encore"].map(it => "\"{it}\":{best}").join(",")] {
    tab.store(:local, "bests", `{"courses":{` + courses + "}}")
    expect tab.count(css(".best")) == if courses.is_empty() { 0 } else { 3 }
    expect_apart_and_inside(tab, [".lobby", ".build"], window)

    // There's nothing to scroll to if the panel has as much room below its lines as above them.
    [panel, first, last] = [".lobby", "h1", ".keys"].map(it => tab.bounding_box(css(it)))
      else panic("there are three boxes")
    expect (panel.y + panel.height - last.y - last.height).is_near(first.y - panel.y, 0.5)
  }
}
