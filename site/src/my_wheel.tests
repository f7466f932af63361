import test_tabs { css, wait }
import ./audio/speaker { Speaker }
import ./helpers { FakeSpeaker, finish_show, heard, open_small, shrink, store_wheel, unshrink }
import ./rules/hits { drums_in }

with test_tabs, Speaker = FakeSpeaker {}

const cowbells = `"cowbell",`

test "a show starts with place 16 just past the top, and its playback has the same drums" {
  set_time_limit(180s)
  tab = open_small()
  store_wheel(tab, standard, [(14, :shaker), (16, :cowbell)])
  tab.click("Start the show")
  shrink(tab)
  tab.key_down("left")
  wait(3s)
  tab.key_up("left")
  tab.key_down("right")
  show = finish_show(tab)
  wait(3s)
  for cues in [show, heard()[show.size..]] {
    expect drums_in(cues)[..4] == [:cowbell, :open_hat, :shaker, :clap]
  }

  unshrink(tab)
  tab.click("Roll again")
  before = heard().size
  wait(2s)
  expect drums_in(heard()[before..])[..2] == [:kick, :hat]
}

test "the roadie earns the same with four drums as with sixteen" {
  set_time_limit(180s)
  (small, hits) = each((none, 138), (some(Drum.shaker), 549))
  tab = open_small()
  store_wheel(tab, Rim {
    places: List.filled_by(16, i => if i % 4 == 0 { some(:tom) } else { small }),
  })

  tab.click("Watch the roadie")
  shrink(tab)
  expect drums_in(finish_show(tab)).size == hits
  unshrink(tab)
  expect tab.texts(css(".hits")) == ["{hits} hits"] and tab.is_visible("Legendary")
  expect tab.texts(css(".results dd")) == ["7,900", "100%", "6 of 6", "2 of 2"]
}

test "a saved wheel that breaks the rules gives Standard, and leaves the bests alone" {
  (places, first_drum) = each(
    (cowbells.repeat(16), Drum.cowbell),
    (cowbells.repeat(15), Drum.kick),
    (cowbells.repeat(17), Drum.kick),
    (cowbells.repeat(15) + `"gong",`, Drum.kick),
    (cowbells.repeat(8) + "null," + cowbells.repeat(7), Drum.kick),
    ("]]]", :kick),
  )

  tab = open_small()
  tab.store(:local, "bests", `{"courses":{"soundcheck":{"points":1234,"stars":2}}}`)
  tab.store(:local, "wheel", `{"places":[` + places[..places.size - 1] + "]}")
  tab.reload()
  expect tab.texts(css(".best")) == ["1,234"]
  tab.click("Watch the roadie")
  wait(1_400ms)
  expect drums_in(heard())[0] == first_drum
}

test "the roadie rides the wheel on any course, even if this tab missed the change" {
  tab = open_small()
  tab.click(each("Neon Overpass", "The Big Encore"))
  store_wheel(tab, Rim { places: List.filled(16, some(:crash)) }, is_heard: false)
  tab.click("Watch the roadie")
  wait(2s)
  expect drums_in(heard())[..4] == [:crash, :crash, :crash, :crash]
}
