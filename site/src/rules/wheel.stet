// Which drums pass the top as the wheel turns.
//
// A turn is a whole number of ticks from where the wheel started, and rises as it rolls forward.
// Unroll the rim, and the drums become an endless row of pegs, one at each multiple of `peg_ticks`.
// Peg 0 is the first drum, peg 1 is the second, and peg 8 is the first again, one lap later.

pub const drum_count = 8
pub const peg_ticks = 10_000
pub const lap_ticks = drum_count * peg_ticks

// The drums are eighth notes, so a lap is one bar.
pub const beat_ticks = 2 * peg_ticks

// A place on the rim, which holds one drum.
pub type Slot = Int where 0 <= it < drum_count

pub fn slot_of(peg: Int) -> Slot {
  claim (peg - result) % drum_count == 0

  peg.floor_mod(drum_count)
}

// Every other drum is a big one, and those are the ones that belong on the band's beats.
pub fn is_big(slot: Slot) -> Bool { slot % 2 == 0 }

// A peg is always on one side of the top or the other, so it can't rest there and sound twice.
pub spec fn is_past_top(peg: Int, turn: Int) -> Bool { turn >= peg * peg_ticks }

pub spec fn crosses_top(peg: Int, from: Int, to: Int) -> Bool {
  is_past_top(peg, from) != is_past_top(peg, to)
}

// The pegs that cross the top on the way from one turn to another, in the order that they do.
pub fn pegs_crossed(from: Int, to: Int) -> List<Int> {
  claim every peg: Int { result.has(peg) == crosses_top(peg, from, to) }

  // Each is the neighbor of the one before, the way the wheel is going, so none comes twice.
  claim every i in 0..result.size {
    result[i] == result[0] + (if to > from { i } else { -i })
  }

  (start, end) = (from.floor_div(peg_ticks), to.floor_div(peg_ticks))
  is_forward = end >= start
  pegs =
    List.filled_by((end - start).abs(), i => if is_forward { start + 1 + i } else { start - i })
  prove every peg: Int {
    if crosses_top(peg, from, to) {
      pegs[if is_forward { peg - start - 1 } else { start - peg }] == peg
    }
  }

  pegs
}

pub proof fn rolling_back_reverses_the_pattern(from: Int, to: Int) {
  claim pegs_crossed(to, from) == pegs_crossed(from, to).reversed()
}
