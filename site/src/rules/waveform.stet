// How loud each frame of a recording is. A position counts frames from the recording's beginning.
import ./shot { FrameRate }
import ./wav { SampleRate }

// Each frame is cut into this many slices, which give its row a shape.
pub const slices = 6

pub type Percent = Int where 0 <= it <= 100

// The loudest sample of each slice, and of them all.
pub type Waveform { peaks: List<F32> = [], loudest: F32 = 0.0 }

pub fn Waveform.silent() -> Waveform { Waveform {} }

fn slice_of(sample: u32, sample_rate: SampleRate, frame_rate: FrameRate) -> Size {
  // The frame at a position has the sound from position / frame_rate seconds up to the next's.
  spec position = result / slices
  claim position * sample_rate <= sample * frame_rate < (position + 1) * sample_rate

  Int(sample) * frame_rate * slices / sample_rate
}

pub fn Waveform.add_channel(
  edit self,
  samples: [F32],
  sample_rate: SampleRate,
  frame_rate: FrameRate,
) {
  for i, sample in samples {
    slice = slice_of(u32(i), sample_rate, frame_rate)
    if slice >= @peaks.size { @peaks.grow_to(slice + 1, 0.0) }
    if sample.abs() > @peaks[slice] {
      @peaks[slice] = sample.abs()
      @loudest = max(@loudest, sample.abs())
    }
  }
}

// There's silence before the recording and after it.
pub fn Waveform.shape_at(self, position: Int) -> List<Percent> {
  List.filled_by(slices, i => {
    peak = @peaks.get(position * slices + i) else 0.0
    if peak == 0.0 { 0 } else { F64(peak / @loudest * 100.0).round().to_int_clamped(0, 100) }
  })
}

pub fn Waveform.level_at(self, position: Int) -> Percent {
  @shape_at(position).max() else panic("a frame has slices")
}

// An SVG path for a box that's 200 wide round x = 0, and a unit high for each slice.
pub fn outline_of(shape: [Percent]) -> Text {
  var path = ""
  for top, width in shape {
    if width > 0 { path.add("M-{width} {top}H{width}v1H-{width}z") }
  }

  path
}

expect outline_of([0, 50, 0, 100]) == "M-50 1H50v1H-50zM-100 3H100v1H-100z"
