test "each hit starts at its own time, with silence between" {
  song = mix([Cue { at: 100, sound: :drum(:kick) }, Cue { at: 1_105, sound: :drum(:kick) }])
  kick = synth.render(:drum(:kick))
  expect song[..3_200].all(sample => sample == 0.0) and song[3_200..3_200 + kick.size] == kick
  expect song[3_200 + kick.size..35_360].all(sample => sample == 0.0) and song[35_360..] == kick
}

test "sounds that overlap are added together" {
  song = mix([Cue { at: 0, sound: :drum(:kick) }, Cue { at: 1, sound: :drum(:snare) }])
  expect song[100] == synth.render(:drum(:kick))[100] + synth.render(:drum(:snare))[68]
}

test "a file says what it holds, and a loud song is turned down rather than clipped" {
  file = wav([0.0, 1.0, -2.0])
  expect file.size == 50 and file.starts_with("RIFF") and file.le32(4) == 42
  expect file.le32(24) == 32_000 and file[36..40] == "data".bytes and file.le32(40) == 6
  expect [file.le16(44), file.le16(46), file.le16(48)] == [0, 16_000, 65_536 - 32_000]
}
