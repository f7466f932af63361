// The parts that the synthesizer is built from. Times are in seconds, and pitches in hertz.
import math { pi, tau }

pub const sample_rate = 32_000
const rate = F64(sample_rate)

pub fn sample_count(seconds: F64) -> Size { (seconds * rate).to_int_clamped(0, 10 * sample_rate) }
pub fn seconds_at(sample: Int) -> F64 { F64(sample) / rate }
pub fn hertz(midi_note: Int) -> F64 { 440.0 * (F64(midi_note - 69) / 12.0).exp2() }

// This falls from 1, by about two thirds in each `decay`.
pub fn fade(time: F64, decay: F64) -> F64 { (-time / decay).exp() }

// Rounds off the peaks of a signal, which keeps it between -1 and 1.
pub fn soften(level: F64) -> F64 { level.tanh() }

pub data Oscillator { phase: F64 = 0.0 }

fn Oscillator.advance(edit self, pitch: F64) {
  @phase += pitch / rate
  if @phase >= 1.0 { @phase -= 1.0 }
}

pub fn Oscillator.sine(edit self, pitch: F64) -> F64 {
  @advance(pitch)
  (tau * @phase).sin()
}

// A plain sawtooth's jump would whistle on high notes, so this smooths it over two samples.
pub fn Oscillator.saw(edit self, pitch: F64) -> F64 {
  @advance(pitch)
  step = pitch / rate
  (after, before) = (max(0.0, 1.0 - @phase / step), max(0.0, 1.0 - (1.0 - @phase) / step))
  2.0 * @phase - 1.0 + after * after - before * before
}

// The same hiss every time, so that a sound can be made again exactly.
pub data Noise { seed: Int = 12_345 }

pub fn Noise.next(edit self) -> F64 {
  @seed = @seed * 48_271 % 2_147_483_647
  F64(@seed) / 1_073_741_823.5 - 1.0
}

// A state-variable filter. After `feed`, its fields are the signal below, around and above the
// cutoff.
pub data Filter {
  low: F64 = 0.0,
  band: F64 = 0.0,
  high: F64 = 0.0,
  band_memory: F64 = 0.0,
  low_memory: F64 = 0.0,
}

// Less damping makes it ring more at the cutoff.
pub fn Filter.feed(edit self, input: F64, cutoff: F64, damping: F64) {
  gain = pi * cutoff / rate
  @high = (input - (damping + gain) * @band_memory - @low_memory) / (1.0 + gain * (damping + gain))
  @band = gain * @high + @band_memory
  @low = gain * @band + @low_memory
  @band_memory = gain * @high + @band
  @low_memory = gain * @band + @low
}

// Adds the ring of the stadium. Its echoes are so close together that they blur into one tail, and
// a drum isn't heard twice.
pub fn with_reverb(dry: [F64], amount: F64) -> List<F64> {
  var wet = List.filled(dry.size + sample_count(0.7), 0.0)
  for delay in [743, 887, 1013, 1187] {
    var echoes = List.filled(wet.size, 0.0), muffled = 0.0
    for i in delay..wet.size {
      muffled += 0.55 * ((dry.get(i - delay) else 0.0) + 0.76 * echoes[i - delay] - muffled)
      echoes[i] = muffled
      wet[i] += 0.25 * amount * muffled
    }
  }

  for delay in [347, 113, 37] { smear(edit wet, delay) }
  for i, sample in dry { wet[i] += sample }
  wet
}

// An all-pass filter, which spreads each echo into many.
fn smear(edit samples: List<F64>, delay: Size) {
  var held = List.filled(samples.size, 0.0)
  for i in 0..samples.size {
    earlier = if i >= delay { held[i - delay] } else { 0.0 }
    held[i] = samples[i] + 0.6 * earlier
    samples[i] = earlier - 0.6 * held[i]
  }
}
