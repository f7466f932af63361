import ./cage { Push }
import ./hits { hits_in }
import ./ready_made { ReadyMade }
import ./rim { standard }
import ./roadie
import ./show { Show }

// The roadie's hits in the first four seconds of Soundcheck, with a change from Standard.
fn hits_with_change(time: Int, rim: Rim) -> List<(Int, Drum)> {
  var show = Show(:soundcheck), rims = Rims(standard)
  roadie.drive_to(edit show, time)
  rims.change_to(rim, show.tape)
  roadie.drive_to(edit show, 4_000)
  hits_in(rims.play(show.tape.entries))
}

test "a new wheel is heard from the next crossing, and the earlier hits stay as they were" {
  hits = hits_with_change(each(1_195, 1_200, 1_340), ReadyMade.disco.rim())
  expect hits[..3] == [(560, :kick), (895, :hat), (1_195, :snare)]
  expect hits[3..7] == [(1_345, :hat), (1_495, :open_hat), (1_645, :hat), (1_795, :kick)]
}

test "a place that has just crossed the top isn't heard again until its next lap" {
  var changed = copy standard
  changed.put(4, :cowbell)
  changed.put(6, none)
  hits = hits_with_change(each(1_195, 1_200, 1_340), changed)
  expect hits[2..4] == [(1_195, :snare), (1_795, :bass_drum)]
  expect hits.filter(hit => hit.1 == :cowbell) == [(3_600, :cowbell)]
}

test "the drums are those of each wheel that the show moved on with" {
  var show = Show(:soundcheck), rims = Rims(standard)
  rims.change_to(ReadyMade.rock.rim(), show.tape)
  expect rims.drums() == [:kick, :hat, :snare]
  show.advance_to(5, :upright)
  rims.change_to(standard, show.tape)
  rims.change_to(ReadyMade.reggaeton.rim(), show.tape)
  show.advance_to(10, :upright)
  rims.change_to(ReadyMade.disco.rim(), show.tape)
  expect rims.drums() == [:kick, :hat, :snare, :shaker, :open_hat]
}

// The model plays each stretch as it's ridden, on the one wheel that's on then.
test "however often the wheel is changed, the song is what was heard along the way" (
  stretches: List<(ReadyMade?, Push, u8)>,
) {
  var show = Show(:soundcheck), rims = Rims(standard)
  var on_now = standard, heard = standard.play(show.tape.entries)
  for (change, push, length) in stretches {
    if change is some(chosen) {
      on_now = chosen.rim()
      rims.change_to(on_now, show.tape)
    }

    before = show.tape.entries.size
    show.advance_to(show.now() + 5 * Int(length), push)
    heard.append(on_now.play(show.tape.entries[before..]))
    expect rims.play(show.tape.entries) == heard
  }
}
