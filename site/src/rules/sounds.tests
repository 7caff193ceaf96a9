// Sound files for the tests.
import math { tau }

pub fn wav_of(channels: [List<i16>], sample_rate: u32) -> List<u8> {
  (count, size) = (u16(channels.size), u32(channels.size * channels[0].size * 2))
  var file = List<u8>()
  file.extend("RIFF")
  file.put_le32(36 + size)
  file.extend("WAVEfmt ")
  file.put_le32(16)
  file.put_le16(1)
  file.put_le16(count)
  file.put_le32(sample_rate)
  file.put_le32(sample_rate * count * 2)
  file.put_le16(count * 2)
  file.put_le16(16)
  file.extend("data")
  file.put_le32(size)
  for i in 0..channels[0].size {
    for channel in channels { file.put_le16(u16.wrap(channel[i])) }
  }

  file
}

// Two seconds, with a tone from 0.51 to 0.74 s, and the same at half the amplitude from 1.51 to
// 1.57.
pub fn beep_samples(sample_rate: u32) -> List<i16> {
  List.filled_by(2 * sample_rate, i => {
    time = F64(i) / F64(sample_rate)
    amplitude = if 0.51 <= time < 0.74 {
      20_000.0
    } else if 1.51 <= time < 1.57 {
      10_000.0
    } else {
      0.0
    }

    i16((amplitude * (tau * 440.0 * time).sin()).round().to_int_clamped(-20_000, 20_000))
  })
}

pub fn beeps() -> List<u8> { wav_of([beep_samples(8000)], 8000) }

pub fn silence(samples: Size) -> List<u8> { wav_of([List.filled(samples, i16(0))], 8000) }

// Each block of this MP3 is 1152 samples of silence, at 44,100 a second.
pub fn silent_mp3(blocks: Size) -> List<u8> {
  var file = List<u8>()
  for _ in 0..blocks {
    file.put_be32(0xfffb10c0)
    file.grow_by(100, 0)
  }

  file
}
