// Fills a span with a few drawings that play over and over.
import ./frames { FrameCount, Span, max_frames }
import ./track { Drawing, Exposure, Track }

pub table Pattern | label: Str {
  repeat          | "Repeat"
  back_and_forth  | "Back and forth"
}

pub type Drawings = List<Drawing> where it.size >= 1

// Each drawing is held for `hold` frames.
pub data Cycle { drawings: Drawings, pattern: Pattern, hold: FrameCount }

// Going back and forth doesn't show the ends twice, since that would make the motion stick.
fn Cycle.one_round(self) -> Drawings {
  if @pattern == :repeat or @drawings.size <= 2 { return @drawings }
  @drawings + @drawings[1..@drawings.size - 1].reversed()
}

// The frames below the span go on showing what they did.
pub fn filled(track: Track, span: Span, cycle: Cycle, shot_length: FrameCount) -> Track {
  round = cycle.one_round()
  exposures = List.filled_by(span.length().ceil_div(cycle.hold), step => Exposure {
    frame: span.start + step * cycle.hold,
    drawing: round[step % round.size],
  })

  written = track.overwritten(span, exposures)
  if span.end >= shot_length { return written }
  resumed = track.drawing_at(span.end)
  if written.drawing_at(span.end) == resumed { return written }
  written.overwritten(Span.single(span.end), [Exposure { frame: span.end, drawing: resumed }])
}

// Reads numbers and runs of them, as in "1-4 7, 9-6".
pub fn parse_drawings(text: Str) -> Drawings? {
  var drawings = List<Drawing>()
  for word in text.replace(",", " ").replace("–", "-").words() {
    (before_dash, after_dash) = word.cut('-')
    first = try track.parse_drawing(before_dash)
    last = try track.parse_drawing(after_dash else before_dash)
    direction = if first <= last { 1 } else { -1 }
    for step in 0..=(last - first).abs() { drawings.push(first + step * direction) }
    if drawings.size > max_frames { return none }
  }

  Drawings.of(drawings)
}
