// Frames count from 0 in the code, and from 1 wherever a person reads them.

// This is a minute of film, which is far longer than most shots.
pub const max_frames = 1440

pub type Frame = Int where 0 <= it < max_frames
pub type FrameCount = Int where 1 <= it <= max_frames

// The frames from `start` up to `end`, which is left out. There's always at least one.
pub data Span { start: Frame, end: FrameCount } where start < end

pub fn Span.single(frame: Frame) -> Span { Span { start: frame, end: frame + 1 } }

// Returns none if the span would be empty, or wouldn't fit on a sheet.
pub fn Span.between(start: Int, end: Int) -> Span? {
  if 0 <= start < end <= max_frames { Span { start, end } } else { none }
}

// The span from one frame's number to another's, as they're typed in a form.
pub fn Span.typed(first: Int?, last: Int?, limit: FrameCount) -> Span? {
  (from, to) = (try first, try last)
  if 1 <= from <= to <= limit { Span { start: from - 1, end: to } } else { none }
}

pub fn Span.length(self) -> FrameCount { @end - @start }

pub fn Span.has(self, frame: Int) -> Bool {
  claim result == any inside in @start..@end { inside == frame }

  @start <= frame < @end
}

pub fn Span.label(self) -> Text {
  if @length() == 1 { "frame {@end}" } else { "frames {@start + 1}–{@end}" }
}

expect Span.single(0).label() == "frame 1"
expect Span { start: 4, end: 12 }.label() == "frames 5–12"
expect Span.between(3, 3) is none and Span.between(-1, 3) is none
expect Span.between(0, max_frames + 1) is none
