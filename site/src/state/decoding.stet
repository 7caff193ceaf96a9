// Has the browser turn a sound file into samples, or says why it can't be a shot's recording.
import browser
import ../rules/wav

const max_megabytes = 20
const max_seconds = 120

// A file that isn't a WAV is resampled to this.
const usual_sample_rate = 48_000

// A WAV gives its rate well within this many bytes.
const header_size = 65_536

pub type Unusable = too_large | too_long | unreadable | lost | out_of_reach

pub fn Unusable.explain(self, name: Str) -> Text {
  match self {
    :too_large => "“{name}” is over {max_megabytes} MB, which is the most that a recording can be."
    :too_long => "“{name}” is over two minutes, which is the longest that a recording can be."
    :unreadable => "“{name}” isn't a sound file that this browser can read."
    :lost => "This browser has lost the recording “{name}”."
    :out_of_reach => "This browser couldn't fetch the recording “{name}” from its storage."
  }
}

// A file that's been chosen can't be read again once it has changed on the disk, but this copy can.
pub fn copy_of(file: File) -> File {
  if Files.size(file) > max_megabytes * 1024 * 1024 { fail Unusable.too_large }
  bytes = await file.array_buffer() catch _ { fail Unusable.unreadable }
  File([bytes], Files.name(file))
}

pub fn decode(file: File) -> AudioBuffer {
  header = (await Files.read_bytes(Files.slice(file, 0, header_size))) else fail Unusable.unreadable
  rate = wav.sample_rate_of(header) else usual_sample_rate
  bytes = await file.array_buffer() catch _ { fail Unusable.unreadable }
  samples = await OfflineAudioContext(1, 1, rate).decode_audio_data(bytes) catch _ {
    fail Unusable.unreadable
  }

  if samples.length > max_seconds * rate { fail Unusable.too_long }
  samples
}

// An hour of speech fits in 20 MB, and decoding it could use up a phone's memory. The length that a
// player gives is only an estimate, so this refuses just what's far too long.
pub fn refuse_if_plainly_too_long(file: File) {
  address = URL.create_object_url(file)
  player = document.create_element("audio")
  player.preload = "metadata"
  player.src = address
  await race(
    () => _ = await player.next_loadedmetadata(),
    () => await race(() => _ = await player.next_error(), () => await sleep(2s)),
  )

  URL.revoke_object_url(address)
  if player.duration.is_finite() and player.duration > F64(5 * max_seconds) {
    fail Unusable.too_long
  }
}

// The last of these frames may be only partly filled.
pub fn frames_in(samples: AudioBuffer, frame_rate: Int) -> Size {
  (samples.length * frame_rate).ceil_div(sample_rate_of(samples))
}

pub fn sample_rate_of(samples: AudioBuffer) -> wav.SampleRate {
  samples.sample_rate.to_int() else panic("it was decoded at a whole rate")
}
