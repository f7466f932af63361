// The record of a show: how far the wheel had turned at each step, and all that sounded.
import ./sounds { Cue, Note }
import ./wheel

// A show moves in steps of this many milliseconds, whatever the screen's frame rate.
pub const step_ms = 5

// Other files can't write these fields, so only turning the wheel can put a drum on the tape.
pub type Tape { pub readonly turns: List<Int>, pub readonly cues: List<Cue> }
  claim @turns.size >= 1
  // The hits are the crossings of the top, with none missing, none added, and each at its time.
  claim hits_in(@cues) == hits_for(@turns)
  claim every cue in @cues { 0 <= cue.at <= (@turns.size - 1) * step_ms }
  claim is_in_order(@cues)

pub spec fn is_in_order(cues: [Cue]) -> Bool {
  every later in 0..cues.size {
    every earlier in 0..later { cues[earlier].at <= cues[later].at }
  }
}

// The time and the slot of each drum among these cues.
spec fn hits_in(cues: [Cue]) -> [(Int, Int)] {
  cues.flat_map(cue => if cue.sound is :drum(slot) { [(cue.at, Int(slot))] } else { [] })
}

// The hits that a wheel must make if it goes through these turns, one to a step.
spec fn hits_for(turns: [Int]) -> [(Int, Int)] {
  if turns.size < 2 { return [] }
  last = turns.size - 1
  pegs = wheel.pegs_crossed(turns[last - 1], turns[last])
  hits_for(turns[..last]) + pegs.map(peg => (last * step_ms, Int(wheel.slot_of(peg))))
}

pub fn Tape.new(turn: Int) -> Tape { Tape { turns: [turn], cues: [] } }

pub fn Tape.now(self) -> Int { (@turns.size - 1) * step_ms }
pub fn Tape.turn(self) -> Int { @turns[@turns.size - 1] }
pub fn Tape.hits(self) -> List<Cue> { @cues.filter(cue => cue.is_hit()) }

// Moves on by a step, in which the wheel turns by `ticks`.
pub fn Tape.roll(edit self, ticks: Int) {
  claim @turns == old @turns + [old @turn() + ticks]
  claim @cues.starts_with(old @cues)
  claim every cue in @cues[old @cues.size..] { cue.is_hit() and cue.at == @now() }

  (from, at) = (@turn(), @now() + step_ms)
  pegs = wheel.pegs_crossed(from, from + ticks)
  @turns.push(from + ticks)
  @cues.append(pegs.map(peg => Cue { at, sound: :drum(wheel.slot_of(peg)) }))
}

pub fn Tape.add(edit self, note: Note) {
  claim @turns == old @turns
  claim @cues == old @cues + [Cue { at: @now(), sound: :note(note) }]

  @cues.push(Cue { at: @now(), sound: :note(note) })
}
