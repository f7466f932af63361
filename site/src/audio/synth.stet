// Turns any sound into samples. The page has no recordings.
import ../rules/sounds { Sound }
import ./drums
import ./signal { with_reverb }
import ./voices

pub fn render(sound: Sound) -> List<F64> {
  match sound {
    :drum(drum) => match drum {
      :kick | :bass_drum => drums.drum(drum)
      else => with_reverb(drums.drum(drum), 0.3)
    }
    :note(note) => match note.instrument {
      :click => drums.sticks(note.pitch)
      :cheer => with_reverb(voices.crowd(800.0, 1_500.0, 2.4), 0.6)
      :groan => with_reverb(voices.crowd(650.0, 260.0, 1.3), 0.6)
      :bass => voices.play(note)
      else => with_reverb(voices.play(note), 0.5)
    }
  }
}

// Where a sound stands, from -1 on the left to 1 on the right.
pub fn pan(sound: Sound) -> F64 {
  match sound {
    :drum(drum) => match drum {
      :hat | :open_hat | :shaker => 0.3
      :ride => -0.3
      :tom | :crash => -0.2
      :cowbell => 0.2
      else => 0.0
    }
    :note(note) => match note.instrument {
      :guitar => -0.5
      :organ => 0.45
      :horns => -0.25
      :choir => 0.2
      else => 0.0
    }
  }
}
