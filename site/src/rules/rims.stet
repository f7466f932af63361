// The wheels that one show has had, and when each took over. The live show, its playback and its
// file are all played through this, so a later wheel can't change what has been heard.
import ./rim { Rim, heard_of }
import ./sounds { Cue, Drum }
import ./tape { Entry, Tape }

// This wheel sounds the crossings that come after the time `after`.
data Change { after: Int, rim: Rim } where after > 0

pub type Rims { first: Rim, changes: List<Change> = [] }

pub fn Rims.new(first: Rim) -> Rims {
  claim every time: Int { result.at(time) == first }

  Rims { first }
}

// The wheel that sounds a crossing at this time.
pub fn Rims.at(self, time: Int) -> read Rim {
  if @changes.find_last_where(change => change.after < time) is some(i) {
    @changes[i].rim
  } else {
    @first
  }
}

// Puts a wheel on for the rest of the show whose tape this is.
pub fn Rims.change_to(edit self, rim: Rim, tape: Tape) {
  claim every time: Int {
    if time > tape.now() { @at(time) == rim }
  }

  claim every time in 1..=tape.now() { @at(time) == old @at(time) }

  // All that has been heard so far plays back as it was.
  claim @play(tape.entries) == old @play(tape.entries)

  // A wheel that the show never moved on with is forgotten.
  now = tape.now()
  @changes.retain(change => change.after < now)
  if now == 0 { @first = rim } else { @changes.push(Change { after: now, rim }) }
}

// Each different drum, in the order of the wheels and then of their places.
pub fn Rims.drums(self) -> List<Drum> {
  // No hit is left without a lane on the timeline.
  claim every time: Int {
    every drum: Drum {
      if @at(time).places.has(some(drum)) { result.has(drum) }
    }
  }

  all = @first.drums() + @changes.flat_map(change => change.rim.drums())

  prove every change in @changes {
    every drum: Drum {
      if change.rim.places.has(some(drum)) { all.has(drum) }
    }
  }

  Set.of(all).keys()
}

// What's heard of these entries.
pub fn Rims.play(self, entries: [Entry]) -> List<Cue> {
  claim result == entries.flat_map(entry => heard_of(entry, @at(entry.at).places))

  entries.flat_map(entry => @at(entry.at).play([entry]))
}

// A show and its playback are played a frame at a time, and the saved file all at once.
pub proof fn frames_make_no_difference(rims: Rims, earlier: [Entry], later: [Entry]) {
  require earlier.size + later.size <= Size.max_items()
  claim rims.play(earlier) + rims.play(later) == rims.play(earlier + later)
}
