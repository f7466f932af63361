import test_tabs { css, wait }
import ./audio/speaker { Speaker }
import ./helpers {
  FakeSpeaker, expect_apart_and_inside, number_of, open_small, resize, shrink, sideways_phone,
}

with test_tabs, Speaker = FakeSpeaker {}

test "the figures and hints follow a drummer who keeps time" {
  tab = open_small()
  tab.click("Watch the roadie")
  wait(10_600ms)

  // Beats 8 to 15 were played with one member, and beat 16 with two.
  expect tab.texts(css(".points")) == ["100"]
  expect tab.texts(css(".tempo")) == ["100 / 100"]
  expect tab.is_visible("Guitar in!") and tab.is_visible("In the pocket")
  expect number_of(tab, ".gauge circle", "cx").abs() < 3.0
    and number_of(tab, ".pocket", "width") == 30.0

  // The start is ten beats along, a beat is 110 units, and the roadie took a beat to get going.
  expect number_of(tab, ".map circle", "cx").is_near(110.0 * (10.0 + 17.0 - 1.0), 60.0)
}

test "the tempo is nothing at rest, and below nothing in reverse" {
  tab = open_small()
  tab.click("The Big Encore")
  tab.click("Start the show")
  expect tab.texts(css(".tempo")) == ["0 / 125"] and tab.is_visible("Hold → to get rolling")
  tab.key_down("left")
  wait(1_400ms)
  tab.key_up("left")
  wait(3s)
  (tempo, _) = tab.texts(css(".tempo"))[0].cut(' ')
  expect -132 < (tempo.to_int() else 0) < -118
}

test "the gauge's dot is on the side that the hint says to lean away from" {
  set_time_limit(120s)
  tab = open_small()
  tab.click("Start the show")
  var hints = Set<Text>()
  for frame in 0..50 {
    if frame % 3 == 0 { tab.key_down("right") } else if frame % 3 == 2 { tab.key_up("right") }
    wait(200ms)
    (hint, dot) = (tab.texts(css(".gauge p"))[0], number_of(tab, ".gauge circle", "cx"))
    hints.add(hint)
    if hint == "Lean forward →" { expect dot < -15.0 }
    if hint == "← Lean back" { expect dot > 15.0 }
    if hint == "In the pocket" { expect dot.abs() <= 15.0 }
  }

  expect ["Lean forward →", "← Lean back", "In the pocket"].all(hint => hints.has(hint))
}

test "the hint says when the roadie is on the one" {
  set_time_limit(120s)
  tab = open_small()
  tab.click("The Big Encore")
  tab.click("Watch the roadie")
  shrink(tab)
  wait(6s)
  expect tab.texts(css(".gauge p")) == ["In the pocket"]
  wait(68s)
  expect tab.texts(css(".gauge p")) == ["On the one"]
}

test "in a low window, the gauge keeps clear of the figures and the map in the highest jump" {
  set_time_limit(120s)
  tab = open_small()
  tab.click("Neon Overpass")
  tab.click("Watch the roadie")
  shrink(tab)
  wait(40s)
  resize(tab, sideways_phone)
  var hints = Set<Text>()
  for _ in 0..30 {
    wait(200ms)
    expect_apart_and_inside(tab, [".scoreboard", ".map", ".gauge"], sideways_phone)
    hints.add(tab.texts(css(".gauge p"))[0])
  }

  expect hints.has("Hold a lean to spin a fill") and hints.has("Let go, and land on the beat")
}
