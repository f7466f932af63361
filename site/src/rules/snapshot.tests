import ./ready_made { ReadyMade }
import ./rim { Rim, standard }
import ./roadie

test "the drum that sounds is the one that's drawn at the top" {
  var show = Show(:encore)
  roadie.drive_to(edit show, 40_000)
  expect show.landings.size == 2
  rim = each(standard, Rim { places: List.filled(16, some(:tom)) })
  for hit in show.tape.crossings() {
    :crossing(slot) = hit.event else panic("it's a crossing")
    drawn = Snapshot(show, Rims(rim), F64(hit.at)).pose
    expect (drawn.place_of(slot) - drawn.place_of(slot).round()).abs() < 0.01
    if rim.drum_in(slot) is none {
      expect drawn.glow_of(slot) == 0.0 and drawn.hits.all(it => it.age > 0.0)
    } else {
      expect drawn.glow_of(slot) == 1.0 and drawn.hits.count(it => it.age == 0.0) == 1
    }
  }
}

test "looking back at a moment shows what was seen at the time" {
  var show = Show(:soundcheck)
  roadie.drive_to(edit show, 13_000)
  then = Snapshot(show, Rims(standard), 12_993.0)
  roadie.drive_to(edit show, 30_000)
  expect Snapshot(show, Rims(standard), 12_993.0) == then and then.lineup == 3
}

test "the gauge has the lateness that the show goes by, whichever way the wheel rolls" {
  var show = Show(:soundcheck)
  show.advance_to(2_000, each(:forward, :back))
  expect Snapshot(show, Rims(standard), 2_000.0).lateness == show.lateness()
}

test "a changed wheel is drawn at once, but the hits before it keep their drums" {
  var show = Show(:soundcheck), rims = Rims(standard)
  disco = ReadyMade.disco.rim()

  // As on the page, the show is kept a step ahead of the picture.
  time = each(1_200, 1_201, 1_204)
  roadie.drive_to(edit show, time + 5)
  rims.change_to(disco, show.tape)
  paused = Snapshot(show, rims, F64(time))
  expect paused.pose.rim == disco and paused.pose.hits.map(hit => hit.drum) == [:kick, :hat, :snare]

  roadie.drive_to(edit show, 3_000)
  expect Snapshot(show, rims, F64(time)) == paused
  expect Snapshot(show, rims, 1_199.0).pose.rim == standard
  expect Snapshot(show, rims, 1_500.0).pose.hits.map(hit => hit.drum)
    == [:hat, :snare, :hat, :open_hat]
}
