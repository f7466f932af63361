// The record of a show: how far the wheel had turned at each step, and all that happened.
//
// It has the places that crossed the top, and not the drums in them, which rim.stet adds on the way
// to the speaker. So no show can depend on what the wheel holds.
import ./rotation { Slot }
import ./sounds { Note }

// A show moves in steps of this many milliseconds, whatever the screen's frame rate.
pub const step_ms = 5

pub type Event = crossing(Slot) | note(Note)

// An event, and how many milliseconds into the show it comes.
pub data Entry { at: Int, event: Event }

pub fn Entry.is_crossing(self) -> Bool { @event is :crossing(_) }

// Other files can't write these fields, so only turning the wheel can put a crossing on the tape.
pub type Tape { pub readonly turns: List<Int>, pub readonly entries: List<Entry> }
  claim @turns.size >= 1
  // It has the crossings of the top, with none missing, none added, and each at its time.
  claim crossings_in(@entries) == crossings_for(@turns)
  claim every entry in @entries { 0 <= entry.at <= (@turns.size - 1) * step_ms }
  claim every entry in @entries {
    if entry.is_crossing() { entry.at > 0 }
  }
  claim is_in_order(@entries)

pub spec fn is_in_order(entries: [Entry]) -> Bool {
  every later in 0..entries.size {
    every earlier in 0..later { entries[earlier].at <= entries[later].at }
  }
}

// The time and the slot of each crossing among these entries.
spec fn crossings_in(entries: [Entry]) -> [(Int, Int)] {
  entries.flat_map(entry => if entry.event is :crossing(slot) {
    [(entry.at, Int(slot))]
  } else {
    []
  })
}

// The crossings that a wheel must make if it goes through these turns, one to a step.
spec fn crossings_for(turns: [Int]) -> [(Int, Int)] {
  if turns.size < 2 { return [] }
  last = turns.size - 1
  pegs = rotation.pegs_crossed(turns[last - 1], turns[last])
  crossings_for(turns[..last]) + pegs.map(peg => (last * step_ms, Int(rotation.slot_of(peg))))
}

pub fn Tape.new(turn: Int) -> Tape { Tape { turns: [turn], entries: [] } }

pub fn Tape.now(self) -> Int { (@turns.size - 1) * step_ms }
pub fn Tape.turn(self) -> Int { @turns[@turns.size - 1] }
pub fn Tape.crossings(self) -> List<Entry> { @entries.filter(entry => entry.is_crossing()) }

// Moves on by a step, in which the wheel turns by `ticks`.
pub fn Tape.roll(edit self, ticks: Int) {
  claim @turns == old @turns + [old @turn() + ticks]
  claim @entries.starts_with(old @entries)
  claim every entry in @entries[old @entries.size..] { entry.is_crossing() and entry.at == @now() }

  (from, at) = (@turn(), @now() + step_ms)
  pegs = rotation.pegs_crossed(from, from + ticks)
  @turns.push(from + ticks)
  @entries.append(pegs.map(peg => Entry { at, event: :crossing(rotation.slot_of(peg)) }))
}

pub fn Tape.add(edit self, note: Note) {
  claim @turns == old @turns
  claim @entries == old @entries + [Entry { at: @now(), event: :note(note) }]

  @entries.push(Entry { at: @now(), event: :note(note) })
}
