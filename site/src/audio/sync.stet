// Lines up the show's clock with the sound card's. Times are in milliseconds.
//
// A frame learns of its cues just after they were due. So all of them are played a little late, by
// the same amount, which keeps the gaps between them exact.
import ../rules/sounds { Cue }

const usual_delay = 40
const longest_delay = 160

// The offset is what to add to a cue's time to get the sound card's. It's kept from frame to frame,
// unless a cue would then be in the past, or the sound would trail too far behind the picture.
pub fn choose_offset(offset: Int?, cues: [Cue], show_now: Int, card_now: Int) -> Int {
  claim every cue in cues { cue.at + result >= card_now }
  claim if offset is some(kept) and show_now + kept <= card_now + longest_delay {
    if cues.all(cue => cue.at + kept >= card_now) { result == kept }
  }

  if offset is some(kept) and show_now + kept <= card_now + longest_delay {
    if cues.all(cue => cue.at + kept >= card_now) { return kept }
  }

  earliest = cues.map(cue => cue.at).min() else show_now
  card_now + usual_delay - min(earliest, show_now)
}

expect choose_offset(none, [Cue { at: 990, sound: :drum(0) }], 1_000, 5_000) == 4_050
expect choose_offset(4_010, [Cue { at: 990, sound: :drum(0) }], 1_000, 5_000) == 4_010
expect choose_offset(4_009, [Cue { at: 990, sound: :drum(0) }], 1_000, 5_000) == 4_050
expect choose_offset(4_161, [], 1_000, 5_000) == 4_040
