import test_tabs { open_tab, wait }
import ./audio/speaker { Speaker }
import ./helpers {
  FakeSpeaker, color_on_wheel, drums_drawn, heard, open_small, picture_window, resize,
}
import ./picture/paint { color_of }
import ./picture/rig
import ./rules/hits { drums_in }
import ./rules/sounds { Drum }

with test_tabs

test "the wheel is drawn with its drums in order, and the kick just short of the top" {
  tab = open_tab("/")
  tab.resize(picture_window.0, picture_window.1, pixel_ratio: each(1.0, 2.0))
  tab.click("Start the show")
  wait(100ms)
  for slot in 0..8 {
    expect color_on_wheel(tab, -(F64(slot) + 0.5) / 8.0) == color_of(Drum.all[slot])
  }

  // The places between are bare, and only place 1 has its mark on the rim.
  for slot, drum in drums_drawn(tab) {
    expect (drum is not none) == (slot % 2 == 0)
    rim_color = color_on_wheel(tab, -F64(slot + 1) / 16.0, reach: 68.0)
    expect (rim_color == rig.first_place_color) == (slot == 0)
  }
}

test "the drum last heard has just passed the top" with Speaker = FakeSpeaker {} {
  tab = open_small()
  resize(tab, picture_window)
  tab.click("Start the show")
  (key, way) = each(("right", 1.0), ("left", -1.0))
  tab.key_down(key)
  for _ in 0..2 {
    wait(1_600ms)
    drum = drums_in(heard()).last() else panic("a drum has sounded by now")
    colors = List.filled_by(6, i => color_on_wheel(tab, way * F64(i) / 40.0))
    expect colors.has(color_of(drum))
  }
}
