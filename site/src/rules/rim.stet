// Which drum is in each place on the wheel, and so what a tape sounds like.
import json { Json }
import ./sounds { Cue, Drum }
import ./tape { Entry }
import ./wheel { Slot, is_big, slot_count }

// An empty place is none. The big places are judged, so each of them always has a drum to hear.
pub data Rim is Json { places: List<Drum?> }
  where places.size == slot_count and [0, 4, 8, 12].all(slot => places[slot] is not none)

pub const standard = Rim {
  places: [
    :kick, none, :hat, none,
    :snare, none, :ride, none,
    :bass_drum, none, :tom, none,
    :clap, none, :open_hat, none,
  ],
}

pub fn Rim.drum_in(self, slot: Slot) -> Drum? { @places[slot] }

// Puts a drum in a place, or empties it.
pub fn Rim.put(edit self, slot: Slot, drum: Drum?) {
  require drum is not none or not is_big(slot)

  @places[slot] = drum
}

// Each different drum, in the order of their first places.
pub fn Rim.drums(self) -> List<Drum> { Set.of(@places.filter_map(drum => drum)).keys() }

// What's heard of these entries.
pub fn Rim.play(self, entries: [Entry]) -> List<Cue> {
  entries.filter_map(entry => match entry.event {
    :crossing(slot) => Cue { at: entry.at, sound: :drum(try @drum_in(slot)) }
    :note(note) => Cue { at: entry.at, sound: :note(note) }
  })
}
