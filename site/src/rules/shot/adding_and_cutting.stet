// Adds frames to a shot, and cuts them from it. rows.stet moves each column.
part of shot

// The length, the syllables and the recording have followed the rows, and nothing else differs but
// the tracks.
pub spec fn follows_rows(before: Shot, after: Shot, shift: Shift) -> Bool {
  after.title == before.title
    and after.frame_rate == before.frame_rate
    and after.length == before.length + shift.distance
    and has_same_artwork(before.layers, after.layers)
    and rows.are_syllables_shifted(before.dialogue, after.dialogue, shift)
    and rows.follows_syllables(before.recording, after.recording, before.dialogue, shift)
}

// Every layer shows on frame `now` what it did on frame `was`.
pub spec fn has_same_picture(before: Shot, was: Int, after: Shot, now: Int) -> Bool {
  after.layers.size == before.layers.size and every i in 0..before.layers.size {
    after.layers[i].track.drawing_at(now) == before.layers[i].track.drawing_at(was)
  }
}

// Frame `now` has the picture, the syllable and the pins that frame `was` had.
pub spec fn is_same_row(before: Shot, was: Frame, after: Shot, now: Frame) -> Bool {
  has_same_picture(before, was, after, now)
    and after.dialogue.get(now) == before.dialogue.get(was)
    and every i in 0..before.layers.size {
      after.layers[i].track.is_pinned_at(now) == before.layers[i].track.is_pinned_at(was)
    }
}

// Puts blank frames below the frame `after`, and returns how the rows moved.
pub fn Shot.add_frames(edit self, after: Frame, count: Int) -> ignorable Shift {
  require after < @length and count >= 1
  claim never panics
  claim fails
    == (old @length + count > max_frames
      or rows.cannot_follow(old @recording, old @dialogue, Shift.adding(after, count)))

  claim if fails { identical(self, old self) }
  claim if succeeds { result == Shift.adding(after, count) }
  claim if succeeds {
    follows_rows(old self, self, Shift.adding(after, count)) and every i, was in old @layers {
      rows.are_cells_shifted(was.track, @layers[i].track, Shift.adding(after, count))
    }
  }

  // The harm to avoid is a change to what the audience sees, other than a longer hold.
  claim if succeeds {
    every frame in 0..old @length {
      is_same_row(old self, frame, self, if frame <= after { frame } else { frame + count })
    }
  }

  claim if succeeds {
    every frame in after..=after + count { has_same_picture(old self, after, self, frame) }
  }

  if count > max_frames - @length { fail Refusal.past_longest_shot }
  shift = Shift.adding(after, count)
  @recording = rows.shifted_recording(@recording, @dialogue, shift)
  @dialogue = rows.shifted_syllables(@dialogue, shift)
  @layers = @layers.map(layer => Layer { ..layer, track: rows.shifted_cells(layer.track, shift) })
  @length += count

  prove every i, was in old @layers { rows.are_cells_shifted(was.track, @layers[i].track, shift) }
  prove every i in 0..@layers.size {
    every frame in 0..old @length {
      rows.is_same_frame(
        (old @layers)[i].track,
        frame,
        @layers[i].track,
        if frame <= after { frame } else { frame + count },
      )
    }
  } by {
    rows.adding_keeps_frame((old @layers)[i].track, @layers[i].track, after, count, frame)
  }

  prove every i in 0..@layers.size {
    every frame in after..=after + count {
      @layers[i].track.drawing_at(frame) == (old @layers)[i].track.drawing_at(after)
    }
  } by {
    rows.shows_after_shift((old @layers)[i].track, @layers[i].track, shift, frame)
  }

  shift
}

// Takes these frames out, unless one has a pin, and closes the gap. Returns how the rows moved.
pub fn Shot.cut_frames(edit self, span: Span) -> ignorable Shift {
  require span.end <= @length
  spec shift = Shift.cutting(span)
  claim never panics
  claim fails
    == (span.length() == old @length
      or (any layer in old @layers { layer.track.has_pin_in(span) })
      or rows.cannot_follow(old @recording, old @dialogue, shift))

  claim if fails { identical(self, old self) }
  claim if succeeds { result == shift }
  claim if succeeds {
    follows_rows(old self, self, shift) and every i, was in old @layers {
      rows.is_cut(was.track, @layers[i].track, span, old @length)
    }
  }

  // The harm to avoid is a frame that's kept, but loses the hold that it was showing.
  claim if succeeds {
    every frame in 0..@length {
      is_same_row(
        old self,
        if frame < span.start { frame } else { frame + span.length() },
        self,
        frame,
      )
    }
  }

  if span.length() == @length { fail Refusal.no_frames_left }
  layers = @layers.map(layer => Layer { ..layer, track: layer.cut(span, @length) })
  @recording = rows.shifted_recording(@recording, @dialogue, Shift.cutting(span))
  @dialogue = rows.shifted_syllables(@dialogue, Shift.cutting(span))
  @layers = layers
  @length -= span.length()

  prove every i in 0..@layers.size {
    every frame in 0..@length {
      rows.is_same_frame(
        (old @layers)[i].track,
        if frame < span.start { frame } else { frame + span.length() },
        @layers[i].track,
        frame,
      )
    }
  } by {
    rows.cutting_keeps_frame((old @layers)[i].track, @layers[i].track, span, old @length, frame)
  }

  // Each pin has gone where its syllable did, since the cell that closes a gap has none.
  prove every i in 0..@layers.size {
    every cell in @layers[i].track.exposures {
      cell.frame < @length and (not cell.is_pinned or @dialogue.has(cell.frame))
    }
  } by {
    prove rows.comes_from((old @layers)[i].track, cell, shift)
      or (cell.frame == span.start and span.end < old @length and not cell.is_pinned)
  }

  Shift.cutting(span)
}

// This is only here for its claim: frames that have just been added can always be cut again, and
// that gives the shot back.
pub fn added_and_cut(shot: Shot, after: Frame, count: FrameCount) -> Shot? {
  require after < shot.length
  claim result == shot
  claim never panics

  var longer = copy shot
  longer.add_frames(after, count) catch _ { return longer }
  added = Span { start: after + 1, end: after + 1 + count }

  // The cut has the same syllables on each side as the addition had, and no pin inside it.
  prove every frame, _ in shot.dialogue {
    longer.dialogue.has(if frame <= after { frame } else { frame + count })
  }

  prove not rows.cannot_follow(longer.recording, longer.dialogue, Shift.cutting(added))
  prove every layer in longer.layers { not layer.track.has_pin_in(added) }

  var last = copy longer
  last.cut_frames(added) catch _ { return none }

  prove every i in 0..shot.layers.size { last.layers[i].track == shot.layers[i].track } by {
    rows.cutting_restores_track(
      shot.layers[i].track,
      longer.layers[i].track,
      last.layers[i].track,
      after,
      count,
      longer.length,
    )
  }

  prove last.layers == shot.layers
  last
}

fn Layer.cut(self, span: Span, old_length: FrameCount) -> Track {
  rows.cut(@track, span, old_length) catch pin { fail Refusal.pinned(@name, pin.frame) }
}
