// The wheel turning on the spot at a steady tempo, as it does under Listen. It may go on for hours,
// so it keeps no tape. Times are in milliseconds.
import ./rotation { beat_ticks }
import ./tape { Entry }
import ./timing { BeatLength, Heading }
import ./tune { click }

// `rolled` is how much longer the wheel has turned forward than backward.
pub type Rehearsal {
  pub readonly beat: BeatLength,
  pub readonly heading: Heading,
  pub readonly now: Int,
  rolled: Int,
}

// It starts a moment early, so that place 1 crosses the top with the first click.
pub fn Rehearsal.new(beat: BeatLength) -> Rehearsal {
  Rehearsal { beat, heading: :forward, now: -1, rolled: -1 }
}

pub fn Rehearsal.turn(self) -> Int { (@rolled * beat_ticks).floor_div(@beat) }

pub fn Rehearsal.turn_round(edit self) {
  claim @heading != old @heading and @turn() == old @turn() and @now == old @now

  @heading = if @heading == :forward { :backward } else { :forward }
}

// Gives all that happens on the way to `time`.
pub fn Rehearsal.advance_to(edit self, time: Int) -> List<Entry> {
  var entries = List<Entry>()
  while @now < time { entries.append(@step()) }
  entries
}

fn Rehearsal.step(edit self) -> List<Entry> {
  claim @now == old @now + 1 and @heading == old @heading
  claim every entry in result { entry.at == @now }

  // The places that cross the top are there once each, in order, and no others are.
  claim result.flat_map(entry => if entry.event is :crossing(slot) { [Int(slot)] } else { [] })
    == rotation.pegs_crossed(old @turn(), @turn()).map(peg => Int(rotation.slot_of(peg)))

  // The click is on each beat, and there's no band.
  claim result.filter(entry => not entry.is_crossing()).map(entry => entry.event)
    == if @now % @beat == 0 { [:note(click(@now / @beat))] } else { [] }

  from = @turn()
  (@now, @rolled) = (@now + 1, @rolled + @heading.sign())
  at = @now
  crossings = rotation.pegs_crossed(from, @turn())
    .map(peg => Entry { at, event: :crossing(rotation.slot_of(peg)) })
  if at % @beat != 0 { return crossings }
  crossings + [Entry { at, event: :note(click(at / @beat)) }]
}
