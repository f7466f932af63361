import math { tau }
import ../rules/sounds { Drum, Instrument, Note }
import ./signal { sample_rate }

fn peak(samples: [F64]) -> F64 { samples.map(sample => sample.abs()).max() else 0.0 }

// How much of one pitch there is in the samples.
fn strength(samples: [F64], pitch: F64) -> F64 {
  var along = 0.0, across = 0.0
  for i, sample in samples {
    angle = tau * pitch * F64(i) / F64(sample_rate)
    (along, across) = (along + sample * angle.cos(), across + sample * angle.sin())
  }

  along.hypot(across)
}

test "each drum is loud from its first milliseconds, dies away, and is unlike the others" {
  drum = each(Drum.all)
  samples = render(:drum(drum))
  expect 0.1 < peak(samples[..160]) and peak(samples) < 0.8
  expect peak(samples[samples.size - 100..]) < 0.005
  expect Drum.all.count(other => render(:drum(other)) == samples) == 1
}

test "each instrument is in tune, and dies away" {
  instrument = each(Instrument.bass, :guitar, :organ, :horns, :choir, :keytar)
  samples = render(:note(Note { instrument, pitch: 57, length: 500 }))
  expect strength(samples, 220.0) > 4.0 * max(strength(samples, 207.7), strength(samples, 233.1))
  expect 0.04 < peak(samples) < 0.5 and peak(samples[samples.size - 100..]) < 0.005
}

test "the click and the crowd can be heard" {
  instrument = each(Instrument.click, :cheer, :groan)
  expect 0.05 < peak(render(:note(Note { instrument, pitch: 86 }))) < 0.5
}

test "the cowbell rings at two pitches, and the crash outlasts every other drum" {
  bell = render(:drum(:cowbell))
  expect min(strength(bell, 560.0), strength(bell, 829.0)) > 4.0 * strength(bell, 690.0)
  expect Drum.all.filter(drum => render(:drum(drum)).size > 2 * sample_rate) == [:crash]
}
