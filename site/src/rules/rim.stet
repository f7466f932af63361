// Which drum is in each place on the wheel, and so what a tape sounds like.
import ./sounds { Cue, Drum }
import ./tape { Entry }
import ./wheel { Slot, drum_count }

pub data Rim { places: [Drum; drum_count] }

pub const standard = Rim {
  places: [:kick, :hat, :snare, :ride, :bass_drum, :tom, :clap, :open_hat],
}

pub fn Rim.drum_in(self, slot: Slot) -> Drum { @places[slot] }

// What's heard of these entries.
pub fn Rim.play(self, entries: [Entry]) -> List<Cue> {
  entries.map(entry => match entry.event {
    :crossing(slot) => Cue { at: entry.at, sound: :drum(@drum_in(slot)) }
    :note(note) => Cue { at: entry.at, sound: :note(note) }
  })
}
