// Which places pass the top as the wheel turns.
//
// A turn is a whole number of ticks, and rises as the wheel rolls forward. At 0, place 1 has just
// reached the top. A show starts one place short of that, at `-peg_ticks`.
//
// Unroll the rim, and its places become an endless row of pegs, one at each multiple of
// `peg_ticks`. Peg 0 is the first place, peg 1 is the second, and peg 16 is the first again, one
// lap later.

pub const slot_count = 16
pub const peg_ticks = 5_000
pub const lap_ticks = slot_count * peg_ticks

// The places are sixteenth notes, so a lap is one bar.
pub const beat_ticks = 4 * peg_ticks

// A place on the rim. The player counts them from 1, so slot 0 is place 1.
pub type Slot = Int where 0 <= it < slot_count

pub fn slot_of(peg: Int) -> Slot {
  claim (peg - result) % slot_count == 0

  peg.floor_mod(slot_count)
}

// Every fourth place is a big one, and those are the ones that belong on the band's beats.
pub fn is_big(slot: Slot) -> Bool { slot % 4 == 0 }

// A peg is always on one side of the top or the other, so it can't rest there and sound twice.
pub spec fn is_past_top(peg: Int, turn: Int) -> Bool { turn >= peg * peg_ticks }

pub spec fn crosses_top(peg: Int, from: Int, to: Int) -> Bool {
  is_past_top(peg, from) != is_past_top(peg, to)
}

// The pegs that cross the top on the way from one turn to another, in the order that they do.
pub fn pegs_crossed(from: Int, to: Int) -> List<Int> {
  claim every peg: Int { result.has(peg) == crosses_top(peg, from, to) }

  // Each is the neighbor of the one before, the way the wheel is going, so none comes twice.
  claim every i in 0..result.size {
    result[i] == result[0] + (if to > from { i } else { -i })
  }

  (start, end) = (from.floor_div(peg_ticks), to.floor_div(peg_ticks))
  is_forward = end >= start
  pegs =
    List.filled_by((end - start).abs(), i => if is_forward { start + 1 + i } else { start - i })
  prove every peg: Int {
    if crosses_top(peg, from, to) {
      pegs[if is_forward { peg - start - 1 } else { start - peg }] == peg
    }
  }

  pegs
}

pub proof fn rolling_back_reverses_the_pattern(from: Int, to: Int) {
  claim pegs_crossed(to, from) == pegs_crossed(from, to).reversed()
}
