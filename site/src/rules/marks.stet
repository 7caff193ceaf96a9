// Turns a track into what's drawn: a mark for each cell of its column, or a run for each drawing.
import ./frames { FrameCount, Span }
import ./track { Drawing, Track }

pub type Mark = blank | cross | number(drawing: Drawing, is_pinned: Bool) | hold

// What someone would type to get this mark.
pub fn Mark.text(self) -> Text {
  match self {
    :number(drawing, _) => "{drawing}"
    :cross => "x"
    :blank | :hold => ""
  }
}

pub fn marks_of(track: Track, shot_length: FrameCount) -> List<Mark> {
  var marks = List.filled(shot_length, Mark.blank)
  for i, exposure in track.exposures {
    if exposure.drawing is some(drawing) {
      marks[exposure.frame] = :number(drawing, exposure.is_pinned)
      for frame in exposure.frame + 1..track.end_of(i, shot_length) { marks[frame] = :hold }
    } else {
      marks[exposure.frame] = :cross
    }
  }

  marks
}

// The frames on which a drawing stays on screen.
pub data Run { span: Span, drawing: Drawing, is_pinned: Bool }

// The runs are cut to fit the window.
pub fn runs_of(track: Track, shot_length: FrameCount, window: Span) -> List<Run> {
  var runs = List<Run>()
  for i, exposure in track.exposures {
    drawing = exposure.drawing else continue
    end = min(track.end_of(i, shot_length), window.end)
    span = Span.between(max(exposure.frame, window.start), end) else continue
    runs.push(Run { span, drawing, is_pinned: exposure.is_pinned and window.has(exposure.frame) })
  }

  runs
}
