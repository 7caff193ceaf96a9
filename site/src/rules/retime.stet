// Stretches, squeezes or slides part of a track, while its pinned poses stay where they are.
import ./closing
import ./frames { Frame, FrameCount, Span, max_frames }
import ./spacing { Slot }
import ./track { Exposure, Track }

// What's now in `from` is to play over `to` instead.
pub data Retime { from: Span, to: Span }

pub type CannotRetime =
  | would_move_pin(frame: Frame)
  | crowded(drawings: Int, first_frame: Int, last_frame: Int)

// This is what a retime has to achieve. That each drawing keeps a frame is Track's own claim.
pub spec fn is_retimed(before: Track, after: Track, request: Retime) -> Bool {
  after.exposures.size == before.exposures.size and every i in 0..before.exposures.size {
    is_moved_fairly(before.exposures[i], after.exposures[i], request)
  }
}

pub spec fn is_moved_fairly(was: Exposure, now: Exposure, request: Retime) -> Bool {
  now.drawing == was.drawing
    and now.is_pinned == was.is_pinned
    and (not was.is_pinned or now.frame == was.frame)
    and (was.frame < request.from.start) == (now.frame < request.to.start)
    and (was.frame >= request.from.end) == (now.frame >= request.to.end)
}

// The pin stands between this frame and the span that's being retimed.
pub spec fn shelters(pin: Frame, frame: Frame, from: Span) -> Bool {
  frame < pin < from.start or from.end <= pin < frame
}

pub spec fn is_sheltered(track: Track, from: Span, frame: Frame) -> Bool {
  any pin in track.exposures { pin.is_pinned and shelters(pin.frame, frame, from) }
}

pub spec fn stops_at_pins(before: Track, after: Track, from: Span) -> Bool {
  after.exposures.size == before.exposures.size and every i, was in before.exposures {
    not is_sheltered(before, from, was.frame) or after.exposures[i] == was
  }
}

pub spec fn closes_below(track: Track, span: Span) -> Bool {
  track.exposures.last() is some(cell) and cell.frame >= span.end
}

pub fn retimed(track: Track, request: Retime) -> Track {
  claim if succeeds { is_retimed(track, result, request) }
  claim if succeeds { stops_at_pins(track, result, request.from) }
  claim if request.from == request.to { succeeds and result == track }
  claim never panics

  // A request is only refused if there's no way at all to meet it.
  claim if fails {
    every other: Track { not is_retimed(track, other, request) }
  }

  pins = track.pins()
  if pins.first_where(pin => not has_room_for(request, pin.frame)) is some(pin) {
    fail CannotRetime.would_move_pin(pin.frame)
  }

  slots = track.exposures.map(exposure => slot_for(exposure, request, pins))
  frames = spacing.place(slots) catch crowd {
    prove every other: Track { not is_retimed(track, other, request) } by {
      prove not spacing.fits(slots, other.exposures.map(exposure => Int(exposure.frame)))
    }

    (first, last) = (slots[crowd.first], slots[crowd.last])
    fail CannotRetime.crowded(crowd.last - crowd.first + 1, first.earliest, last.latest)
  }

  proof nothing_pushes_past_a_pin(track, request, slots, frames)
  Track(List.filled_by(frames.size, i => Exposure { ..track.exposures[i], frame: frames[i] }))
}

// How long the shot has to be for a track that's been retimed. A closing pose that wasn't below the
// span gets no more than the request gave it.
pub fn length_for(before: Track, after: Track, from: Span, old_length: FrameCount) -> Int {
  (some(was), some(now)) = (before.exposures.last(), after.exposures.last()) else return 0
  if was.frame < from.end { now.frame + 1 } else { closing.length_for(before, after, old_length) }
}

// What was above, inside or below the old span has to end up above, inside or below the new one.
// This gives the first and last frames of that part of the sheet.
fn room_for(request: Retime, frame: Frame) -> (Int, Int) {
  if frame < request.from.start { return (0, request.to.start - 1) }
  if frame < request.from.end { return (request.to.start, request.to.end - 1) }
  (request.to.end, max_frames - 1)
}

fn has_room_for(request: Retime, pinned_frame: Frame) -> Bool {
  (earliest, latest) = room_for(request, pinned_frame)
  earliest <= pinned_frame <= latest
}

fn slot_for(exposure: Exposure, request: Retime, pins: [Exposure]) -> Slot {
  claim if request.from == request.to or any pin in pins {
    has_room_for(request, pin.frame) and shelters(pin.frame, exposure.frame, request.from)
  } {
    wants_to_stay(result, exposure.frame)
  }

  frame = exposure.frame
  if exposure.is_pinned {
    return Slot { earliest: frame, latest: frame, wanted: frame }
  }

  (earliest, latest) = room_for(request, frame)
  Slot { earliest, latest, wanted: wanted_frame(frame, request, pins) }
}

// Where a drawing would go if it had no neighbors. Good timing depends on this, but the pins and
// the order don't.
fn wanted_frame(frame: Frame, request: Retime, pins: [Exposure]) -> Int {
  if frame < request.from.start { return frame }
  if frame < request.from.end { return scaled_between_pins(frame, request, pins) }

  // What follows the span slides along with its end, as far as the next pin.
  is_past_a_pin = pins.any(pin => request.from.end <= pin.frame < frame)
  if is_past_a_pin { frame } else { frame + request.to.end - request.from.end }
}

// The pins cut the span into pieces, and each piece is scaled by itself.
fn scaled_between_pins(frame: Frame, request: Retime, pins: [Exposure]) -> Int {
  claim if request.from == request.to and request.from.has(frame) { result == frame }

  (from, to) = (request.from, request.to)
  above = pins.last_where(pin => from.start <= pin.frame <= frame)?.frame
  below = pins.first_where(pin => frame < pin.frame < from.end)?.frame
  (old_start, new_start) = (above else from.start, above else to.start)
  old_length = (below else from.end) - old_start
  new_length = (below else to.end) - new_start
  new_start + ((frame - old_start) * new_length + old_length / 2) / old_length
}

spec fn wants_to_stay(slot: Slot, frame: Frame) -> Bool {
  slot.wanted == frame and 0 <= slot.earliest <= frame <= slot.latest
}

// A pin can't be pushed, so the drawings beyond it get the frames that they want, which they had.
proof fn nothing_pushes_past_a_pin(track: Track, request: Retime, slots: [Slot], frames: [Int]) {
  require slots.size == track.exposures.size
  require spacing.fits(slots, frames) and spacing.is_snug(slots, frames)
  require every i, it in track.exposures {
    if it.is_pinned {
      slots[i] == Slot { earliest: it.frame, latest: it.frame, wanted: it.frame }
    }
  }

  require every i, it in track.exposures {
    if request.from == request.to or is_sheltered(track, request.from, it.frame) {
      wants_to_stay(slots[i], it.frame)
    }
  }

  claim every i, it in track.exposures {
    if request.from == request.to or is_sheltered(track, request.from, it.frame) {
      frames[i] == it.frame
    }
  }

  prove every i in 0..slots.size {
    every j in 0..i { track.exposures[j].frame < track.exposures[i].frame }
  }

  if request.from == request.to and slots.size > 0 {
    spacing.unpushed(slots, frames, 0, slots.size - 1)
  }

  // These are the drawings from the top of the sheet down to a pin that's above the span.
  prove every p, pin in track.exposures {
    if pin.is_pinned and pin.frame < request.from.start {
      every i in 0..=p { frames[i] == track.exposures[i].frame }
    }
  } by {
    spacing.unpushed(slots, frames, 0, p)
  }

  // And these run from a pin that's below it to the bottom.
  prove every p, pin in track.exposures {
    if pin.is_pinned and pin.frame >= request.from.end {
      every i in p..slots.size { frames[i] == track.exposures[i].frame }
    }
  } by {
    spacing.unpushed(slots, frames, p, slots.size - 1)
  }
}

// Of two retimes of one span, the second keeps the rules as a retime of the first.
pub proof fn one_follows_the_other(
  source: Track,
  one: Track,
  other: Track,
  from: Span,
  onward: Retime,
) {
  require is_retimed(source, one, Retime { from, to: onward.from })
    and stops_at_pins(source, one, from)
  require is_retimed(source, other, Retime { from, to: onward.to })
    and stops_at_pins(source, other, from)
  claim is_retimed(one, other, onward) and stops_at_pins(one, other, onward.from)

  prove every i, it in one.exposures {
    every p, pin in one.exposures {
      if pin.is_pinned and shelters(pin.frame, it.frame, onward.from) {
        source.exposures[p].is_pinned
          and shelters(source.exposures[p].frame, source.exposures[i].frame, from)
      }
    }
  }
}

// The harm to avoid is a mouth that's out of step with its voice. On the frame of a pinned
// syllable, the audience sees the same drawing after a retime as before it.
pub proof fn lip_sync_survives(before: Track, after: Track, request: Retime, index: Size) {
  require is_retimed(before, after, request)
  require index < before.exposures.size and before.exposures[index].is_pinned

  spec frame = before.exposures[index].frame
  claim after.drawing_at(frame) == before.drawing_at(frame)

  // The pose is written on that frame in both tracks, and what's written is what's seen.
  track.every_exposure_is_seen(before, index)

  // This is the same, for the retimed track.
  track.every_exposure_is_seen(after, index)
}
