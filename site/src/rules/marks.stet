// Turns a track into what's drawn in each cell of its column.
import ./frames { FrameCount }
import ./track { Drawing, Track }

pub type Mark = blank | cross | number(drawing: Drawing, is_pinned: Bool) | hold

// What someone would type to get this mark.
pub fn Mark.text(self) -> Text {
  match self {
    :number(drawing, _) => "{drawing}"
    :cross => "x"
    :blank | :hold => ""
  }
}

pub fn marks_of(track: Track, shot_length: FrameCount) -> List<Mark> {
  var marks = List.filled(shot_length, Mark.blank)
  for i, exposure in track.exposures {
    if exposure.drawing is some(drawing) {
      marks[exposure.frame] = :number(drawing, exposure.is_pinned)
      for frame in exposure.frame + 1..track.end_of(i, shot_length) { marks[frame] = :hold }
    } else {
      marks[exposure.frame] = :cross
    }
  }

  marks
}
