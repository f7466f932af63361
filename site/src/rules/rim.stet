// Which drum is in each place on the wheel, and so what a tape sounds like. The wheel that a player
// builds and saves is a Rim.
import json { Json }
import ./rotation { Slot, is_big, slot_count }
import ./sounds { Cue, Drum }
import ./tape { Entry }

// An empty place is none. The big places are judged, so each of them always has a drum to hear.
pub data Rim is Json { places: List<Drum?> }
  where places.size == slot_count and [0, 4, 8, 12].all(slot => places[slot] is not none)

pub const standard = Rim {
  places: [
    :kick, none, :hat, none,
    :snare, none, :ride, none,
    :bass_drum, none, :tom, none,
    :clap, none, :open_hat, none,
  ],
}

pub fn Rim.drum_in(self, slot: Slot) -> Drum? {
  // Nobody is judged by a place that can't be heard.
  claim if slot % 4 == 0 { result is not none }

  @places[slot]
}

// Puts a drum in a place, or empties it.
pub fn Rim.put(edit self, slot: Slot, drum: Drum?) {
  require drum is not none or not is_big(slot)
  claim every i, place in @places {
    place == if i == slot { drum } else { old @places[i] }
  }

  @places[slot] = drum
}

// Each different drum, in the order of their first places.
pub fn Rim.drums(self) -> List<Drum> {
  claim every drum: Drum { result.has(drum) == @places.has(some(drum)) }

  Set.of(@places.filter_map(drum => drum)).keys()
}

// What's heard of these entries.
pub fn Rim.play(self, entries: [Entry]) -> List<Cue> {
  claim result == entries.flat_map(entry => heard_of(entry, @places))

  // No drum is heard unless a place that holds it crosses the top at that moment.
  claim every cue in result {
    if cue.sound is :drum(drum) {
      any entry in entries {
        entry.at == cue.at and entry.event is :crossing(slot) and @places[slot] == some(drum)
      }
    }
  }

  entries.filter_map(entry => match entry.event {
    :crossing(slot) => Cue { at: entry.at, sound: :drum(try @drum_in(slot)) }
    :note(note) => Cue { at: entry.at, sound: :note(note) }
  })
}

// A note is heard as it is, a drum once as it crosses the top, and an empty place not at all.
pub spec fn heard_of(entry: Entry, places: [Drum?]) -> [Cue] {
  match entry.event {
    :note(note) => [Cue { at: entry.at, sound: :note(note) }]
    :crossing(slot) => match places[slot] {
      some(drum) => [Cue { at: entry.at, sound: :drum(drum) }]
      none => []
    }
  }
}

// Listen plays a wheel a frame at a time.
pub proof fn frames_make_no_difference(rim: Rim, earlier: [Entry], later: [Entry]) {
  require earlier.size + later.size <= Size.max_items()
  claim rim.play(earlier) + rim.play(later) == rim.play(earlier + later)
}
