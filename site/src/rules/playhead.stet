// Reads a tape in order. The live show and its playback are both heard through one of these.
import ./sounds { Cue }
import ./tape { Tape }

// `next` is how many of the tape's cues are behind the playhead.
pub type Playhead { pub readonly next: Size }

// A playhead whose first cues will be those at `time` or after.
pub fn Playhead.new(tape: Tape, time: Int) -> Playhead {
  claim result.next <= tape.cues.size
  claim every i, cue in tape.cues { (i < result.next) == (cue.at < time) }

  Playhead { next: tape.cues.partition_point(cue => cue.at < time) }
}

// Gives the cues up to and including `time` that it hasn't given before.
pub fn Playhead.read(edit self, tape: Tape, time: Int) -> List<Cue> {
  require @next <= tape.cues.size
  claim old @next <= @next <= tape.cues.size

  // What has been read so far is always the start of the tape, with nothing lost or read twice.
  claim tape.cues[..old @next] + result == tape.cues[..@next]

  // No cue comes early, and none that's due is held back.
  claim every cue in result { cue.at <= time }
  claim every cue in tape.cues[@next..] { cue.at > time }

  first = @next
  @next = max(first, tape.cues.partition_point(cue => cue.at <= time))
  tape.cues[first..@next]
}

// This is here for its claim. However frames divide up the time, a playback from the top gives the
// tape's cues, and no others.
pub fn heard_over(tape: Tape, frames: [Int]) -> List<Cue> {
  claim result == tape.cues

  var playhead = Playhead(tape, 0), heard = List<Cue>()
  for time in frames {
    invariant playhead.next <= tape.cues.size and heard == tape.cues[..playhead.next]

    heard.append(playhead.read(tape, time))
  }

  heard + playhead.read(tape, tape.now())
}
