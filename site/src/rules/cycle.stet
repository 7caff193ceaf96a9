// Fills a span with a few drawings that play over and over.
import ./frames { FrameCount, Span, max_frames }
import ./track { Drawing, Exposure, Track, is_held, same_cells_show_the_same }

pub table Pattern | label: Str {
  repeat          | "Repeat"
  back_and_forth  | "Back and forth"
}

pub type Drawings = List<Drawing> where it.size >= 1

// Each drawing is held for `hold` frames.
pub data Cycle { drawings: Drawings, pattern: Pattern, hold: FrameCount }

// The drawing that a cycle shows after it has changed drawings this many times.
pub spec fn drawing_after(cycle: Cycle, steps: Size) -> Drawing {
  last = cycle.drawings.size - 1
  if cycle.pattern == :repeat or last == 0 { return cycle.drawings[steps % (last + 1)] }
  swing = steps % (2 * last)
  cycle.drawings[if swing <= last { swing } else { 2 * last - swing }]
}

pub spec fn plays(track: Track, span: Span, cycle: Cycle) -> Bool {
  every frame in span.start..span.end {
    track.drawing_at(frame) == drawing_after(cycle, (frame - span.start) / cycle.hold)
  }
}

// Every frame outside the span shows what it did, and every cell there keeps what it had. Nothing
// is pinned, and nothing is added outside the span but in the cell just below it.
pub spec fn spares_the_rest(before: Track, after: Track, span: Span, length: FrameCount) -> Bool {
  (every frame in 0..length {
    span.has(frame) or after.drawing_at(frame) == before.drawing_at(frame)
  })
    and (every exposure in before.exposures {
      span.has(exposure.frame) or after.exposures.has(exposure)
    })
    and every exposure in after.exposures {
      before.exposures.has(exposure)
        or (span.start <= exposure.frame <= span.end and not exposure.is_pinned)
    }
}

// Going back and forth doesn't show the ends twice, since that would make the motion stick.
fn Cycle.one_round(self) -> Drawings {
  claim every steps: Size { result[steps % result.size] == drawing_after(self, steps) }

  if @pattern == :repeat or @drawings.size <= 2 { return @drawings }
  @drawings + @drawings[1..@drawings.size - 1].reversed()
}

// The frames below the span go on showing what they did.
pub fn filled(track: Track, span: Span, cycle: Cycle, shot_length: FrameCount) -> Track {
  claim fails == track.has_pin_in(span)
  claim if succeeds { plays(result, span, cycle) }
  claim if succeeds { spares_the_rest(track, result, span, shot_length) }

  written = covered(track, span, cycle)
  if span.end >= shot_length { return written }
  written.resumed(track, span.end)
}

fn covered(track: Track, span: Span, cycle: Cycle) -> Track {
  claim fails == track.has_pin_in(span)
  claim if succeeds { plays(result, span, cycle) }
  claim if succeeds {
    every frame in 0..span.start { result.drawing_at(frame) == track.drawing_at(frame) }
  }

  claim if succeeds {
    every exposure: Exposure {
      if span.has(exposure.frame) {
        not (exposure.is_pinned and result.exposures.has(exposure))
      } else {
        result.exposures.has(exposure) == track.exposures.has(exposure)
      }
    }
  }

  round = cycle.one_round()
  exposures = List.filled_by(span.length().ceil_div(cycle.hold), step => Exposure {
    frame: span.start + step * cycle.hold,
    drawing: round[step % round.size],
  })

  written = track.overwritten(span, exposures)

  // Each frame of the span holds the drawing that was written for its step.
  prove every frame in span.start..span.end {
    written.drawing_at(frame) == drawing_after(cycle, (frame - span.start) / cycle.hold)
  } by {
    spec step = (frame - span.start) / cycle.hold
    is_held(written, exposures[step], frame)
  }

  prove every frame in 0..span.start { written.drawing_at(frame) == track.drawing_at(frame) } by {
    same_cells_show_the_same(written, track, -1, frame)
  }

  written
}

// Reads numbers and runs of them, as in "1-4 7, 9-6".
pub fn parse_drawings(text: Str) -> Drawings? {
  var drawings = List<Drawing>()
  for word in text.replace(",", " ").replace("–", "-").words() {
    (before_dash, after_dash) = word.cut('-')
    first = try track.parse_drawing(before_dash)
    last = try track.parse_drawing(after_dash else before_dash)
    direction = if first <= last { 1 } else { -1 }
    for step in 0..=(last - first).abs() { drawings.push(first + step * direction) }
    if drawings.size > max_frames { return none }
  }

  Drawings.of(drawings)
}
