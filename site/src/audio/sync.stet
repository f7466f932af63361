// Lines up the show's clock with the sound card's. Times are in milliseconds.
//
// A frame learns of its cues just after they were due. So all of them are played a little late, by
// the same amount, which keeps the gaps between them exact.
import ../rules/sounds { Cue }

const usual_delay = 40

// How far the sound may trail the picture before it's hurried. A player has to hear the wheel
// promptly, but a playback does better to keep its time.
pub table Feed | longest_delay: Int {
  show         | 160
  playback     | 1_000
}

// The offset is what to add to a cue's time to get the sound card's. `latest` is the show's time of
// the last cue that was placed, which may still be waiting on the card.
pub type Sync { offset: Int = 0, latest: Int? = none, is_running: Bool = false }

pub fn Sync.new() -> Sync { Sync {} }

// The show's clock has stood still, so the offset has to be chosen again.
pub fn Sync.interrupt(edit self) {
  claim self == Sync { ..old self, is_running: false }

  @is_running = false
}

// Gives the cues again, with the times at which the sound card is to start them.
pub fn Sync.place(edit self, cues: [Cue], feed: Feed, show_now: Int, card_now: Int) -> List<Cue> {
  // Each cue is there once, with its gaps exact, and none is in the past.
  claim result.size == cues.size
  claim every i, cue in cues {
    result[i].sound == cue.sound and result[i].at == cue.at + @offset
  }

  claim every cue in result { cue.at >= card_now }

  // The offset is kept, unless a cue would then be late or the sound would trail too far.
  spec is_in_time = every cue in cues { cue.at + old @offset >= card_now }
  spec is_prompt = show_now + old @offset - card_now <= if feed == :show { 160 } else { 1_000 }
  spec is_kept = cues.is_empty() or (old @is_running and is_in_time and is_prompt)
  claim if is_kept { @offset == old @offset }
  claim if cues.is_empty() { self == old self } else { @is_running }

  // No sound overtakes the latest that was placed before it, or loses over half its gap from it.
  claim if old @latest is some(before) and cues.all(cue => cue.at >= before) {
    every cue in cues {
      2 * ((cue.at + @offset) - (before + old @offset)) >= cue.at - before
    }
  }

  claim every cue in cues { @latest is some(latest) and cue.at <= latest }
  claim if old @latest is some(before) { @latest is some(latest) and before <= latest }

  times = cues.map(cue => cue.at)
  (some(first), some(last)) = (times.min(), times.max()) else return []
  is_late = first + @offset < card_now
  is_trailing = show_now + @offset > card_now + feed.longest_delay
  if is_late or is_trailing or not @is_running {
    wanted = card_now + usual_delay - min(first, show_now)

    // After a stall the sound is well behind, and it catches up by half of each gap.
    @offset = @latest.map(latest => max(wanted, @offset - (first - latest) / 2)) else wanted
  }

  (@latest, @is_running) = (max(last, @latest else last), true)
  cues.map(cue => Cue { ..cue, at: cue.at + @offset })
}
