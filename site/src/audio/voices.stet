// Makes the sound of the band's notes, and of the crowd.
import math { pi, tau }
import ../rules/sounds { Instrument, Note }
import ./signal { Filter, Noise, Oscillator, fade, hertz, sample_count, seconds_at, soften }

// A note rises over `attack`, falls to `sustain` over `decay`, and fades over `release` when it's
// let go. Its filter opens by up to `sweep` as it gets louder.
data Patch {
  level: F64,
  cutoff: F64,
  sweep: F64 = 0.0,
  attack: F64 = 0.004,
  decay: F64 = 0.2,
  sustain: F64 = 0.8,
  release: F64 = 0.03,
  vibrato: F64 = 0.0,
}

table patch_of(instrument: Instrument) -> Patch {
  :bass   => Patch { level: 0.165, cutoff: 200.0, sweep: 1_100.0, decay: 0.14, sustain: 0.55 }
  :guitar => Patch { level: 0.062, cutoff: 1_100.0, sweep: 2_600.0, decay: 0.12, sustain: 0.4 }
  :organ  => Patch { level: 0.033, cutoff: 5_000.0, attack: 0.008, vibrato: 0.003 }
  :horns  => Patch { level: 0.075, cutoff: 500.0, sweep: 3_200.0, attack: 0.03, vibrato: 0.003 }
  :choir  => Patch { level: 0.052, cutoff: 850.0, attack: 0.22, release: 0.12, vibrato: 0.008 }
  else    => Patch { level: 0.078, cutoff: 1_800.0, sweep: 2_400.0, release: 0.06, vibrato: 0.006 }
}

pub fn play(note: Note) -> List<F64> {
  (patch, held, pitch) = (patch_of(note.instrument), F64(note.length) / 1000.0, hertz(note.pitch))
  var oscillators = [Oscillator {}, Oscillator { phase: 0.5 }, Oscillator { phase: 0.2 }]
  var filter = Filter {}, samples = List<F64>()
  for i in 0..sample_count(held + 5.0 * patch.release) {
    time = seconds_at(i)
    loudness = patch.loudness(time, held)
    wobble = 1.0 + patch.vibrato * min(1.0, 4.0 * time) * (tau * 5.5 * time).sin()
    raw = wave(edit oscillators, note.instrument, pitch * wobble)
    filter.feed(raw, patch.cutoff + patch.sweep * loudness * loudness, 0.8)
    samples.push(patch.level * loudness * filter.low)
  }

  samples
}

fn Patch.loudness(self, time: F64, held: F64) -> F64 {
  body = @sustain + (1.0 - @sustain) * fade(time, @decay)
  min(1.0, time / @attack) * body * fade(max(0.0, time - 0.9 * held), @release)
}

fn wave(edit parts: [Oscillator; 3], instrument: Instrument, pitch: F64) -> F64 {
  match instrument {
    :bass => 0.8 * parts[0].saw(pitch) + 0.8 * parts[1].sine(pitch)
    :guitar => soften(2.5 * (parts[0].saw(pitch) + parts[2].saw(1.004 * pitch)))
    :organ =>
      parts[0].sine(pitch) + 0.7 * parts[1].sine(2.0 * pitch) + 0.5 * parts[2].sine(3.0 * pitch)

    // Two saws half a cycle apart make a square wave.
    :keytar => parts[0].saw(pitch) - parts[1].saw(pitch) + 0.5 * parts[2].saw(1.005 * pitch)
    else => 0.6 * (parts[0].saw(pitch) + parts[1].saw(1.006 * pitch) + parts[2].saw(0.995 * pitch))
  }
}

// A crowd is a swell of noise, whose pitch slides from one place to another.
pub fn crowd(from_pitch: F64, to_pitch: F64, seconds: F64) -> List<F64> {
  var noise = Noise {}, vowel = Filter {}, samples = List<F64>()
  for i in 0..sample_count(seconds) {
    part = seconds_at(i) / seconds
    vowel.feed(noise.next(), from_pitch + (to_pitch - from_pitch) * part.sqrt(), 0.45)
    samples.push(0.3 * vowel.band * (pi * part.sqrt()).sin().powi(2))
  }

  samples
}
