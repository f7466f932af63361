// Makes a WAV file of a song, from the same cues and samples that the speaker plays.
import ../rules/sounds { Cue, Sound }
import ./signal { sample_rate }
import ./synth

const samples_a_ms = sample_rate / 1_000
const loudest_sample = 32_000.0

pub fn song_file(cues: [Cue]) -> List<u8> { wav(mix(cues)) }

// The mix lasts until its last sound has died away.
fn mix(cues: [Cue]) -> List<F64> {
  var rendered = Map<Sound, List<F64>>(), song = List<F64>()
  for cue in cues {
    if not rendered.has(cue.sound) { rendered[cue.sound] = synth.render(cue.sound) }
    samples = rendered.get(cue.sound) else panic("the sound has just been rendered")
    start = cue.at * samples_a_ms
    song.grow_by(max(0, start + samples.size - song.size), 0.0)
    for i, sample in samples { song[start + i] += sample }
  }

  song
}

// One channel of 16-bit samples, turned down as far as it takes for the loudest to fit.
fn wav(song: [F64]) -> List<u8> {
  var file = header(2 * song.size), peak = 1.0
  for sample in song { peak = max(peak, sample.abs()) }
  for sample in song {
    file.put_le16(u16.wrap((sample / peak * loudest_sample).to_int_clamped()))
  }

  file
}

fn header(data_size: Int) -> List<u8> {
  var bytes = List<u8>()
  bytes.extend("RIFF")
  bytes.put_le32(u32(36 + data_size))
  bytes.extend("WAVEfmt ")
  bytes.put_le32(16)  // The size of this chunk.
  bytes.put_le16(1)   // Plain samples.
  bytes.put_le16(1)   // One channel.
  bytes.put_le32(sample_rate)
  bytes.put_le32(2 * sample_rate)  // Bytes a second.
  bytes.put_le16(2)                // Bytes a sample.
  bytes.put_le16(16)               // Bits a sample.
  bytes.extend("data")
  bytes.put_le32(u32(data_size))
  bytes
}
