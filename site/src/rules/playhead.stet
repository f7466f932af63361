// Reads a tape in order. The live show and its playback are both heard through one of these.
import ./tape { Entry, Tape }

// `next` is how many of the tape's entries are behind the playhead.
pub type Playhead { pub readonly next: Size }

// A playhead whose first entries will be those at `time` or after.
pub fn Playhead.new(tape: Tape, time: Int) -> Playhead {
  claim result.next <= tape.entries.size
  claim every i, entry in tape.entries { (i < result.next) == (entry.at < time) }

  Playhead { next: tape.entries.partition_point(entry => entry.at < time) }
}

// Gives the entries up to and including `time` that it hasn't given before.
pub fn Playhead.read(edit self, tape: Tape, time: Int) -> List<Entry> {
  require @next <= tape.entries.size
  claim old @next <= @next <= tape.entries.size

  // What has been read so far is always the start of the tape, with nothing lost or read twice.
  claim tape.entries[..old @next] + result == tape.entries[..@next]

  // No entry comes early, and none that's due is held back.
  claim every entry in result { entry.at <= time }
  claim every entry in tape.entries[@next..] { entry.at > time }

  first = @next
  @next = max(first, tape.entries.partition_point(entry => entry.at <= time))
  tape.entries[first..@next]
}

// This is here for its claim. However frames divide up the time, a playback from the top gives the
// tape's entries, and no others.
pub fn heard_over(tape: Tape, frames: [Int]) -> List<Entry> {
  claim result == tape.entries

  var playhead = Playhead(tape, 0), heard = List<Entry>()
  for time in frames {
    invariant playhead.next <= tape.entries.size and heard == tape.entries[..playhead.next]

    heard.append(playhead.read(tape, time))
  }

  heard + playhead.read(tape, tape.now())
}
