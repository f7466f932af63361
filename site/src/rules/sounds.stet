// Everything that can be heard, as plain values.
import json { Json }

// A saved wheel has these drums' names in it.
pub table Drum | label: Str {
  kick         | "Kick"
  hat          | "Hat"
  snare        | "Snare"
  ride         | "Ride"
  bass_drum    | "Bass drum"
  tom          | "Tom"
  clap         | "Clap"
  open_hat     | "Open hat"
  cowbell      | "Cowbell"
  rimshot      | "Rimshot"
  shaker       | "Shaker"
  crash        | "Crash"
}

pub Drum is Json

// All that isn't on the wheel. The click is the band's beat, and the last two are the crowd.
pub type Instrument = click | bass | guitar | organ | horns | choir | keytar | cheer | groan

// A pitch is a MIDI note number, where 60 is middle C. A length is in milliseconds.
pub data Note { instrument: Instrument, pitch: Int = 60, length: Int = 0 }

pub type Sound = drum(Drum) | note(Note)

// A sound, and how many milliseconds into the show it comes.
pub data Cue { at: Int, sound: Sound }

pub fn Cue.is_hit(self) -> Bool { @sound is :drum(_) }
