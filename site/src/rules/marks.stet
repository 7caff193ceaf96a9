// Turns a track into what's drawn: a mark for each cell of its column, or a run for each drawing.
import ./frames { Frame, FrameCount, Span, max_frames }
import ./track { Drawing, Exposure, Track, lasts_until_its_end }

pub type Mark = blank | cross | number(drawing: Drawing, is_pinned: Bool) | hold

// What someone would type to get this mark.
pub fn Mark.text(self) -> Text {
  match self {
    :number(drawing, _) => "{drawing}"
    :cross => "x"
    :blank | :hold => ""
  }
}

// A cell shows what's written in it. If that's nothing, it has a hold's line whenever the preview,
// which goes by `drawing_at`, has a drawing on that frame.
pub spec fn is_mark_for(track: Track, frame: Frame, mark: Mark) -> Bool {
  is_unwritten = every exposure in track.exposures { exposure.frame != frame }
  match mark {
    :number(drawing, is_pinned) => track.exposures.has(Exposure { frame, drawing, is_pinned })
    :cross => track.exposures.has(Exposure { frame, drawing: none })
    :hold => is_unwritten and track.drawing_at(frame) is not none
    :blank => is_unwritten and track.drawing_at(frame) is none
  }
}

pub spec fn are_marks_for(track: Track, marks: [Mark]) -> Bool {
  marks.size <= max_frames
    and every frame in 0..marks.size { is_mark_for(track, frame, marks[frame]) }
}

// What an animator takes a cell to mean. She follows a hold's line up to the number at its top.
pub spec fn read_off(marks: [Mark], frame: Int) -> Drawing? {
  if not (0 <= frame < marks.size) { return none }
  match marks[frame] {
    :number(drawing, _) => drawing
    :hold => read_off(marks, frame - 1)
    :cross | :blank => none
  }
}

pub fn marks_of(track: Track, shot_length: FrameCount) -> List<Mark> {
  require every exposure in track.exposures { exposure.frame < shot_length }
  claim result.size == shot_length and are_marks_for(track, result)

  // The harm to avoid is a sheet that calls for one drawing, while the preview shows another.
  claim every frame in 0..shot_length { read_off(result, frame) == track.drawing_at(frame) } by {
    reads_as_shown(track, result, frame)
  }

  var marks = List.filled(shot_length, Mark.blank)
  for i, exposure in track.exposures {
    spec done = track.exposures.get(i)?.frame else shot_length

    invariant marks.size == shot_length
    invariant every frame in 0..shot_length {
      if frame < done { is_mark_for(track, frame, marks[frame]) } else { marks[frame] == :blank }
    }

    proof lasts_until_its_end(track, i, shot_length)
    if exposure.drawing is some(drawing) {
      marks[exposure.frame] = :number(drawing, exposure.is_pinned)
      for frame in exposure.frame + 1..track.end_of(i, shot_length) { marks[frame] = :hold }
    } else {
      marks[exposure.frame] = :cross
    }
  }

  marks
}

proof fn reads_as_shown(track: Track, marks: [Mark], frame: Int) {
  require are_marks_for(track, marks) and -1 <= frame < marks.size
  claim read_off(marks, frame) == track.drawing_at(frame)

  // A hold reads as the cell above it does, and the preview doesn't change there either.
  if frame >= 0 {
    reads_as_shown(track, marks, frame - 1)
    prove is_mark_for(track, frame, marks[frame])
    prove if marks[frame] == :hold { track.drawing_at(frame) == track.drawing_at(frame - 1) }
  }
}

// The frames on which a drawing stays on screen.
pub data Run { span: Span, drawing: Drawing, is_pinned: Bool }

// The runs are cut to fit the window.
pub fn runs_of(track: Track, shot_length: FrameCount, window: Span) -> List<Run> {
  require every exposure in track.exposures { exposure.frame < shot_length }
  claim every run in result {
    every frame in run.span.start..run.span.end {
      window.has(frame) and track.drawing_at(frame) == run.drawing
    }
  }

  claim every run in result { run.is_pinned == track.is_pinned_at(run.span.start) }
  claim every frame in window.start..min(window.end, shot_length) {
    track.drawing_at(frame) is none or any run in result { run.span.has(frame) }
  }

  var runs = List<Run>()
  for i, exposure in track.exposures {
    spec done = track.exposures.get(i)?.frame else shot_length

    invariant every frame in window.start..min(window.end, done) {
      track.drawing_at(frame) is none or any run in runs { run.span.has(frame) }
    }

    proof lasts_until_its_end(track, i, shot_length)
    drawing = exposure.drawing else continue
    end = min(track.end_of(i, shot_length), window.end)
    span = Span.between(max(exposure.frame, window.start), end) else continue
    runs.push(Run { span, drawing, is_pinned: exposure.is_pinned and window.has(exposure.frame) })
  }

  runs
}
