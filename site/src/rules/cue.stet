// Which part of the recording is played, and when.
import ./frames { Frame, Span }
import ./recording { Recording }
import ./shot { FrameRate }

// At a time on the speaker's clock, the recording plays from one of its moments up to another. All
// three are in seconds.
pub data Cue { at: F64, from: F64, to: F64 }

pub fn cue_for(recording: Recording, frames: Span, rate: FrameRate, at: F64) -> Cue {
  position = recording.position_of(frames.start)
  Cue { at, from: F64(position) / F64(rate), to: F64(position + frames.length()) / F64(rate) }
}

// Leaves out what's outside the recording, and what it's too late for. The rest keeps its time.
pub fn Cue.playable(self, now: F64, duration: F64) -> Cue? {
  skipped = max(0.0, max(now - @at, -@from))
  left = Cue { at: @at + skipped, from: @from + skipped, to: min(@to, duration) }
  if left.from < left.to { left } else { none }
}

// Playing goes round and round a range. This is the frame that it reaches, `count` after `first`.
pub fn frame_after(range: Span, first: Frame, count: u32) -> Frame {
  claim range.has(result)

  range.start + (first + count - range.start).floor_mod(range.length())
}

// The frames from that one to the end of the range, whose sound is cued in one piece.
pub fn pass_after(range: Span, first: Frame, count: u32) -> Span {
  // However long it has looped, the sound that's cued for each moment is that of the frame on
  // screen.
  claim every shown: u32 {
    if count <= shown < count + result.length() {
      frame_after(range, first, shown) == result.start + (shown - count)
    }
  }

  Span { start: frame_after(range, first, count), end: range.end }
}
