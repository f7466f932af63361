// Makes the sound of each drum, from a falling tone and a burst of noise.
import ../rules/sounds { Drum }
import ./signal { Filter, Noise, Oscillator, fade, hertz, sample_count, seconds_at, soften }

// The tone starts `bend` times higher than its pitch, and falls to it. `bell` mixes in a second
// tone that's a little flat of a fifth above.
data Tone {
  level: F64 = 0.0,
  pitch: F64 = 100.0,
  bend: F64 = 0.0,
  decay: F64 = 0.01,
  bell: F64 = 0.0,
}

// The noise is centered on `pitch`. `metal` mixes in the clang of a cymbal, and `flams` is how many
// times it starts again, as a clap does.
data Hiss { level: F64, pitch: F64, decay: F64, metal: F64 = 0.0, flams: F64 = 0.0 }

table tone_of(drum: Drum) -> Tone {
  :kick      => Tone { level: 1.5, pitch: 54.0, bend: 2.6, decay: 0.11 }
  :bass_drum => Tone { level: 1.5, pitch: 48.0, bend: 2.4, decay: 0.15 }
  :snare     => Tone { level: 0.7, pitch: 185.0, bend: 0.6, decay: 0.05 }
  :clap      => Tone { level: 0.5, pitch: 205.0, bend: 0.5, decay: 0.04 }
  :tom       => Tone { level: 0.6, pitch: 128.0, bend: 0.8, decay: 0.12 }
  :cowbell   => Tone { level: 0.5, pitch: 560.0, bend: 0.02, decay: 0.075, bell: 0.9 }
  :rimshot   => Tone { level: 0.9, pitch: 440.0, bend: 0.3, decay: 0.014, bell: 0.5 }
  else       => Tone {}
}

table hiss_of(drum: Drum) -> Hiss {
  :kick or :bass_drum => Hiss { level: 0.7, pitch: 2_600.0, decay: 0.008 }
  :snare              => Hiss { level: 1.7, pitch: 3_800.0, decay: 0.07 }
  :clap               => Hiss { level: 2.3, pitch: 1_600.0, decay: 0.07, flams: 2.0 }
  :tom                => Hiss { level: 0.5, pitch: 1_800.0, decay: 0.015 }
  :hat                => Hiss { level: 0.75, pitch: 13_000.0, decay: 0.025, metal: 0.4 }
  :ride               => Hiss { level: 0.5, pitch: 8_000.0, decay: 0.11, metal: 0.8 }
  :open_hat           => Hiss { level: 0.55, pitch: 12_000.0, decay: 0.1, metal: 0.4 }
  :cowbell            => Hiss { level: 0.5, pitch: 2_600.0, decay: 0.012, metal: 0.7 }
  :rimshot            => Hiss { level: 1.8, pitch: 2_200.0, decay: 0.009 }
  :shaker             => Hiss { level: 0.55, pitch: 7_000.0, decay: 0.035, flams: 1.0 }
  :crash              => Hiss { level: 0.75, pitch: 6_000.0, decay: 0.36, metal: 0.25 }
}

// These pitches have nothing in common, which is what makes metal sound like metal.
const clang = [2_053.0, 3_171.0, 4_397.0, 5_623.0, 7_411.0, 9_133.0]

pub fn drum(kind: Drum) -> List<F64> { strike(tone_of(kind), hiss_of(kind)) }

pub fn sticks(midi_note: Int) -> List<F64> {
  tone = Tone { level: 0.2, pitch: hertz(midi_note), bend: 0.05, decay: 0.016 }
  strike(tone, Hiss { level: 0.2, pitch: 3_000.0, decay: 0.004 })
}

fn strike(tone: Tone, hiss: Hiss) -> List<F64> {
  var head = Oscillator {}, noise = Noise {}, filter = Filter {}, cymbal = [Oscillator {}; 6]
  var overtone = Oscillator {}, samples = List<F64>()
  for i in 0..sample_count(6.0 * max(tone.decay, hiss.decay)) {
    time = seconds_at(i)
    bent = tone.pitch * (1.0 + tone.bend * fade(time, 0.022))
    thump = (head.sine(bent) + tone.bell * overtone.sine(1.48 * bent)) * fade(time, tone.decay)

    var rattle = (1.0 - hiss.metal) * noise.next()
    for partial, pitch in clang { rattle += 0.3 * hiss.metal * cymbal[partial].sine(pitch) }
    filter.feed(rattle, hiss.pitch, 1.0)
    is_flam = time < 0.009 * hiss.flams
    burst = if is_flam { fade(time.floor_mod(0.009), 0.004) } else { fade(time, hiss.decay) }
    samples.push(0.62 * soften(tone.level * thump + hiss.level * filter.band * burst))
  }

  samples
}
