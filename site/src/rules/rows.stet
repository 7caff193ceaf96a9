// Adds whole rows to the sheet, and cuts them out.
import ./frames { Frame, FrameCount, Span, max_frames }
import ./recording { Recording, Start }
import ./shot { Name, Refusal }
import ./track { Exposure, Pinned, Track, is_held, is_in_order, same_cells_show_the_same }

// The rows above `start` stay, and those from `end` on move by `distance`. Any between are cut.
pub data Shift { start: Size, end: Size, distance: Int }
  where start <= end and start - end <= distance

pub fn Shift.adding(after: Frame, count: Size) -> Shift {
  Shift { start: after + 1, end: after + 1, distance: count }
}

pub fn Shift.cutting(span: Span) -> Shift {
  Shift { start: span.start, end: span.end, distance: -span.length() }
}

// Each cell that's kept is on its row's new frame, and there are no others.
pub spec fn are_cells_shifted(before: Track, after: Track, shift: Shift) -> Bool {
  every cell: Exposure { after.exposures.has(cell) == comes_from(before, cell, shift) }
}

pub spec fn comes_from(before: Track, cell: Exposure, shift: Shift) -> Bool {
  if cell.frame < shift.start { return before.exposures.has(cell) }
  frame = cell.frame - shift.distance
  shift.end <= frame < max_frames and before.exposures.has(Exposure { ..cell, frame })
}

pub fn shifted_cells(track: Track, shift: Shift) -> Track {
  require every cell in track.exposures { cell.frame + shift.distance < max_frames }
  claim are_cells_shifted(track, result, shift)
  claim never panics

  above = track.exposures.filter(cell => cell.frame < shift.start)
  below = track.exposures.filter(cell => cell.frame >= shift.end)
  prove every cell in below { shift.start <= cell.frame + shift.distance < max_frames }
  moved = below.map(cell => Exposure { ..cell, frame: cell.frame + shift.distance })
  prove is_in_order(above) and is_in_order(below)
  prove is_in_order(moved)
  prove every cell in moved { cell.frame >= shift.start }
  Track(above + moved)
}

// The cells that are kept have closed up. The only other is on the frame that closes the gap, and
// only if that was blank, and would now show something else.
pub spec fn is_cut(before: Track, after: Track, span: Span, old_length: Int) -> Bool {
  closing = Exposure { frame: span.start, drawing: before.drawing_at(span.end) }
  is_needed = span.end < old_length
    and (every cell in before.exposures { cell.frame != span.end })
    and closing.drawing != before.drawing_at(span.start - 1)

  every cell: Exposure {
    after.exposures.has(cell)
      == (comes_from(before, cell, Shift.cutting(span)) or (is_needed and cell == closing))
  }
}

pub fn cut(track: Track, span: Span, old_length: FrameCount) -> Track {
  claim fails == track.has_pin_in(span)
  claim if succeeds { is_cut(track, result, span, old_length) }

  if track.within(span).first_where(cell => cell.is_pinned) is some(pin) {
    fail Pinned { frame: pin.frame }
  }

  closed = shifted_cells(track, Shift.cutting(span))
  drawing = track.drawing_at(span.end)
  proof shows_after_shift(track, closed, Shift.cutting(span), span.start)
  if span.end >= old_length or closed.drawing_at(span.start) == drawing { return closed }
  closed.overwritten(Span.single(span.start), [Exposure { frame: span.start, drawing }])
}

pub spec fn are_syllables_shifted(
  before: Map<Frame, Name>,
  after: Map<Frame, Name>,
  shift: Shift,
) -> Bool {
  every frame: Frame {
    after.get(frame)
      == if frame < shift.start {
        before.get(frame)
      } else if shift.end <= frame - shift.distance < max_frames {
        before.get(frame - shift.distance)
      } else {
        none
      }
  }
}

pub fn shifted_syllables(dialogue: Map<Frame, Name>, shift: Shift) -> Map<Frame, Name> {
  require every frame, _ in dialogue { frame + shift.distance < max_frames }
  claim are_syllables_shifted(dialogue, result, shift)

  var shifted = Map<Frame, Name>()
  for frame, syllable in dialogue {
    invariant every to: Frame {
      from = if to < shift.start { to } else { to - shift.distance }
      is_done = (to < shift.start or shift.end <= from < max_frames) and not _rest.has(from)
      shifted.get(to) == if is_done { dialogue.get(from) } else { none }
    }

    if frame < shift.start { shifted[frame] = syllable }
    if frame >= shift.end { shifted[frame + shift.distance] = syllable }
  }

  shifted
}

pub spec fn moves_a_syllable(dialogue: Map<Frame, Name>, shift: Shift) -> Bool {
  any frame, _ in dialogue { frame >= shift.end }
}

// One syllable would move while another stays, or the recording's start would be out of bounds.
pub spec fn cannot_follow(loaded: Recording?, dialogue: Map<Frame, Name>, shift: Shift) -> Bool {
  was = loaded else return false
  moves_a_syllable(dialogue, shift)
    and ((any frame, _ in dialogue { frame < shift.start })
      or Start.of(was.start + shift.distance) is none)
}

// The recording is all in one piece, so it can follow the syllables only if they move as one.
pub fn shifted_recording(
  loaded: Recording?,
  dialogue: Map<Frame, Name>,
  shift: Shift,
) -> Recording? {
  claim fails == cannot_follow(loaded, dialogue, shift)
  claim if succeeds { follows_syllables(loaded, result, dialogue, shift) }

  was = try loaded
  moving = dialogue.keys().filter(frame => frame >= shift.end).min() else return was
  if dialogue.keys().filter(frame => frame < shift.start).max() is some(staying) {
    fail Refusal.would_split_recording(staying, moving)
  }

  start = Start.of(was.start + shift.distance) else fail Refusal.recording_too_far
  Recording { ..was, start }
}

pub spec fn follows_syllables(
  before: Recording?,
  after: Recording?,
  dialogue: Map<Frame, Name>,
  shift: Shift,
) -> Bool {
  was = before else return after is none
  now = after else return false
  (now.id, now.name) == (was.id, was.name)
    and now.start == was.start + if moves_a_syllable(dialogue, shift) { shift.distance } else { 0 }
}

// A row that has moved shows what it did, if a cell at or above it has moved too. Any other goes by
// the cells that stayed.
pub proof fn shows_after_shift(before: Track, after: Track, shift: Shift, frame: Frame) {
  require are_cells_shifted(before, after, shift) and -max_frames <= shift.distance <= max_frames

  spec was = frame - shift.distance
  spec has_moved = any cell in before.exposures { shift.end <= cell.frame <= was }
  spec source = if has_moved { was } else { min(frame, shift.start - 1) }
  claim after.drawing_at(frame) == before.drawing_at(source)

  if after.exposure_at(frame) is some(shown) { prove comes_from(before, shown, shift) }
  if before.exposure_at(source) is some(shown) {
    prove after.exposures.has(Exposure {
      ..shown,
      frame: shown.frame + if has_moved { shift.distance } else { 0 },
    })
  }
}

// Frame `now` has the drawing and the pin that frame `was` had.
pub spec fn is_same_frame(before: Track, was: Int, after: Track, now: Int) -> Bool {
  after.drawing_at(now) == before.drawing_at(was)
    and after.is_pinned_at(now) == before.is_pinned_at(was)
}

pub proof fn adding_keeps_frame(
  before: Track,
  after: Track,
  held: Frame,
  count: FrameCount,
  was: Frame,
) {
  require are_cells_shifted(before, after, Shift.adding(held, count)) and was + count < max_frames

  spec now = if was <= held { was } else { was + count }
  claim is_same_frame(before, was, after, now)

  shows_after_shift(before, after, Shift.adding(held, count), now)
  if after.exposure_at(now) is some(shown) {
    prove comes_from(before, shown, Shift.adding(held, count))
  }

  if before.exposure_at(was) is some(shown) and shown.frame == was {
    prove after.exposures.has(Exposure { ..shown, frame: now })
  }
}

pub proof fn cutting_keeps_frame(
  before: Track,
  after: Track,
  span: Span,
  old_length: FrameCount,
  now: Frame,
) {
  require is_cut(before, after, span, old_length) and now + span.length() < old_length

  spec was = if now < span.start { now } else { now + span.length() }
  claim is_same_frame(before, was, after, now)

  same_cells_show_the_same(after, before, -1, min(now, span.start - 1))
  if now >= span.start {
    // The frame that closes the gap has the right drawing, whether it's written there or held.
    if before.exposure_at(span.end) is some(shown) and shown.frame == span.end {
      is_held(after, Exposure { ..shown, frame: span.start }, span.start)
    } else if before.drawing_at(span.end) != before.drawing_at(span.start - 1) {
      is_held(
        after,
        Exposure { frame: span.start, drawing: before.drawing_at(span.end) },
        span.start,
      )
    } else {
      prove every cell in after.exposures { cell.frame != span.start }
      prove after.drawing_at(span.start) == after.drawing_at(span.start - 1)
    }

    moved_cells_show_the_same(before, after, Shift.cutting(span), span.start, now)
  }

  if before.exposure_at(was) is some(shown) and shown.frame == was {
    prove after.exposures.has(Exposure { ..shown, frame: now })
  }
}

// If one row that has moved shows what it did, so do those below it.
proof fn moved_cells_show_the_same(
  before: Track,
  after: Track,
  shift: Shift,
  from: Frame,
  to: Frame,
) {
  require shift.end + shift.distance <= from <= to
  require after.drawing_at(from) == before.drawing_at(from - shift.distance)
  require every cell: Exposure {
    cell.frame <= from or after.exposures.has(cell) == comes_from(before, cell, shift)
  }

  claim after.drawing_at(to) == before.drawing_at(to - shift.distance)

  if after.exposure_at(to) is some(shown) and shown.frame > from {
    prove comes_from(before, shown, shift)
  }

  if before.exposure_at(to - shift.distance) is some(shown)
      and shown.frame + shift.distance > from {
    prove after.exposures.has(Exposure { ..shown, frame: shown.frame + shift.distance })
  }
}

// The added frames have no cells, so cutting them leaves no hold to write again.
pub proof fn cutting_restores_track(
  first: Track,
  longer: Track,
  last: Track,
  held: Frame,
  count: FrameCount,
  length: FrameCount,
) {
  require held + count < length
  require are_cells_shifted(first, longer, Shift.adding(held, count))
  require every cell in first.exposures { cell.frame + count < length }
  require is_cut(longer, last, Span { start: held + 1, end: held + 1 + count }, length)
  claim last == first

  prove every cell in first.exposures { last.exposures.has(cell) }

  same_members_sorted(first.exposures, last.exposures, (one, other) => one.frame < other.frame)
}
