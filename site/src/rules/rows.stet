// Adds whole rows to the sheet, and cuts them out.
import ./frames { Frame, FrameCount, Span, max_frames }
import ./recording { Recording }
import ./shot { Name, Refusal }
import ./track { Exposure, Pinned, Track }

// The rows above `start` stay, and those from `end` on move by `distance`. Any between are cut.
pub data Shift { start: Size, end: Size, distance: Int }
  where start <= end and start - end <= distance

pub fn Shift.adding(after: Frame, count: Size) -> Shift {
  Shift { start: after + 1, end: after + 1, distance: count }
}

pub fn Shift.cutting(span: Span) -> Shift {
  Shift { start: span.start, end: span.end, distance: -span.length() }
}

// Each cell that's kept is on its row's new frame, and there are no others.
pub spec fn are_cells_shifted(before: Track, after: Track, shift: Shift) -> Bool {
  every cell: Exposure { after.exposures.has(cell) == comes_from(before, cell, shift) }
}

pub spec fn comes_from(before: Track, cell: Exposure, shift: Shift) -> Bool {
  if cell.frame < shift.start { return before.exposures.has(cell) }
  frame = cell.frame - shift.distance
  shift.end <= frame < max_frames and before.exposures.has(Exposure { ..cell, frame })
}

pub fn shifted_cells(track: Track, shift: Shift) -> Track {
  require every cell in track.exposures { cell.frame + shift.distance < max_frames }
  claim are_cells_shifted(track, result, shift)

  above = track.exposures.filter(cell => cell.frame < shift.start)
  below = track.exposures.filter(cell => cell.frame >= shift.end)
  Track(above + below.map(cell => Exposure { ..cell, frame: cell.frame + shift.distance }))
}

// The cells that are kept have closed up. The only other is on the frame that closes the gap, and
// only if that was blank, and would now show something else.
pub spec fn is_cut(before: Track, after: Track, span: Span, old_length: Int) -> Bool {
  closing = Exposure { frame: span.start, drawing: before.drawing_at(span.end) }
  is_needed = span.end < old_length
    and (every cell in before.exposures { cell.frame != span.end })
    and closing.drawing != before.drawing_at(span.start - 1)

  every cell: Exposure {
    after.exposures.has(cell)
      == (comes_from(before, cell, Shift.cutting(span)) or (is_needed and cell == closing))
  }
}

pub fn cut(track: Track, span: Span, old_length: FrameCount) -> Track {
  claim fails == track.has_pin_in(span)
  claim if succeeds { is_cut(track, result, span, old_length) }

  if track.within(span).first_where(cell => cell.is_pinned) is some(pin) {
    fail Pinned { frame: pin.frame }
  }

  closed = shifted_cells(track, Shift.cutting(span))
  drawing = track.drawing_at(span.end)
  if span.end >= old_length or closed.drawing_at(span.start) == drawing { return closed }
  closed.overwritten(Span.single(span.start), [Exposure { frame: span.start, drawing }])
}

pub spec fn are_syllables_shifted(
  before: Map<Frame, Name>,
  after: Map<Frame, Name>,
  shift: Shift,
) -> Bool {
  every frame: Frame {
    after.get(frame)
      == if frame < shift.start {
        before.get(frame)
      } else if shift.end <= frame - shift.distance < max_frames {
        before.get(frame - shift.distance)
      } else {
        none
      }
  }
}

pub fn shifted_syllables(dialogue: Map<Frame, Name>, shift: Shift) -> Map<Frame, Name> {
  require every frame, _ in dialogue { frame + shift.distance < max_frames }
  claim are_syllables_shifted(dialogue, result, shift)

  var shifted = Map<Frame, Name>()
  for frame, syllable in dialogue {
    if frame < shift.start { shifted[frame] = syllable }
    if frame >= shift.end { shifted[frame + shift.distance] = syllable }
  }

  shifted
}

pub spec fn moves_a_syllable(dialogue: Map<Frame, Name>, shift: Shift) -> Bool {
  any frame, _ in dialogue { frame >= shift.end }
}

// One syllable would move while another stays.
pub spec fn splits(dialogue: Map<Frame, Name>, shift: Shift) -> Bool {
  moves_a_syllable(dialogue, shift) and any frame, _ in dialogue { frame < shift.start }
}

// The recording is all in one piece, so it can follow the syllables only if they move as one.
pub fn shifted_recording(
  loaded: Recording?,
  dialogue: Map<Frame, Name>,
  shift: Shift,
) -> Recording? {
  claim fails == (loaded is not none and splits(dialogue, shift))
  claim if succeeds { follows_syllables(loaded, result, dialogue, shift) }

  was = try loaded
  moving = dialogue.keys().filter(frame => frame >= shift.end).min() else return was
  if dialogue.keys().filter(frame => frame < shift.start).max() is some(staying) {
    fail Refusal.would_split_recording(staying, moving)
  }

  Recording { ..was, start: was.start + shift.distance }
}

pub spec fn follows_syllables(
  before: Recording?,
  after: Recording?,
  dialogue: Map<Frame, Name>,
  shift: Shift,
) -> Bool {
  was = before else return after is none
  now = after else return false
  (now.id, now.name) == (was.id, was.name)
    and now.start == was.start + if moves_a_syllable(dialogue, shift) { shift.distance } else { 0 }
}
