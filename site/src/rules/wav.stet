// Reads just enough of a WAV file to have the browser decode it at its own rate. Resampling would
// smear a sharp sound into the next frame, and change the height of its peaks.

// Every browser can decode at these rates.
pub type SampleRate = Int where 8000 <= it <= 96_000

// Returns none for a file of another kind.
pub fn sample_rate_of(file: [u8]) -> SampleRate? {
  claim never panics

  if not (file.starts_with("RIFF") and file.size >= 12 and file[8..].starts_with("WAVE")) {
    return none
  }

  var chunk = 12
  while chunk < file.size {
    size = Int(try file.le32(chunk + 4))
    if file[chunk..].starts_with("fmt ") { return SampleRate.of(try file.le32(chunk + 12)) }
    chunk += 8 + size + size % 2
  }

  none
}
