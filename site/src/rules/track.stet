// What's written down one layer's column of the sheet.
import json { Json }
import ./frames { Frame, FrameCount, Span, max_frames }

pub const max_drawing = 999

pub type Drawing = Int where 1 <= it <= max_drawing

pub fn parse_drawing(text: Str) -> Drawing? { Drawing.of(try text.parse_digits(10)) }

pub proof fn every_drawing_can_be_typed(drawing: Drawing) {
  claim parse_drawing("{drawing}") == drawing
}

// A cell that has something written in it, which holds over the blank cells below. With no
// drawing, it's the cross that empties the layer.
pub data Exposure is Json { frame: Frame, drawing: Drawing?, is_pinned: Bool = false }
  where not is_pinned or drawing is not none

// An edit was refused, because it would have disturbed the pose that's pinned on this frame.
pub data Pinned { frame: Frame }

pub type Track { pub readonly exposures: List<Exposure> }
  // Each exposure lasts until the next, so this is what gives every one a frame of its own.
  claim is_in_order(@exposures)

pub Track is Json

pub fn is_in_order(exposures: [Exposure]) -> Bool {
  for later in 1..exposures.size {
    if exposures[later - 1].frame >= exposures[later].frame { return false }
  }

  true
}

pub fn Track.empty() -> Track { Track { exposures: [] } }

pub fn Track.new(take exposures: List<Exposure>) -> Track {
  require is_in_order(exposures)

  Track { exposures }
}

// The exposure that's on screen at a frame, whether it's written there or held from above.
pub fn Track.exposure_at(self, frame: Int) -> Exposure? {
  claim (result is none) == every exposure in @exposures { exposure.frame > frame }
  claim if result is some(shown) {
    @exposures.has(shown)
      and shown.frame <= frame
      and every other in @exposures { other.frame <= shown.frame or other.frame > frame }
  }

  @exposures.last_where(exposure => exposure.frame <= frame)
}

// The preview shows this, and most claims about what's on screen rest on it.
pub fn Track.drawing_at(self, frame: Int) -> Drawing? {
  claim result == if @exposure_at(frame) is some(shown) { shown.drawing } else { none }

  (try @exposure_at(frame)).drawing
}

// The frame on which an exposure gives way to the next. The last one holds to the end of the shot.
pub fn Track.end_of(self, index: Size, shot_length: FrameCount) -> Int {
  @exposures.get(index + 1)?.frame else shot_length
}

// The other drawings that come just before and just after the one that's on screen at a frame.
pub fn Track.neighbors(self, frame: Int) -> List<Drawing> {
  shown = @drawing_at(frame)
  before = @exposures.last_where(it => it.frame < frame and it.drawing != shown)?.drawing
  after = @exposures.first_where(it => it.frame > frame and it.drawing != shown)?.drawing
  var drawings = [before, after].filter_map(drawing => drawing)
  drawings.dedup()
  drawings
}

pub fn Track.within(self, span: Span) -> List<Exposure> {
  @exposures.filter(exposure => span.has(exposure.frame))
}

pub fn Track.pins(self) -> List<Exposure> { @exposures.filter(exposure => exposure.is_pinned) }

pub fn Track.is_pinned_at(self, frame: Int) -> Bool {
  claim result == any exposure in @exposures { exposure.is_pinned and exposure.frame == frame }

  @exposures.any(exposure => exposure.is_pinned and exposure.frame == frame)
}

pub spec fn Track.has_pin_in(self, span: Span) -> Bool {
  any exposure in @exposures { exposure.is_pinned and span.has(exposure.frame) }
}

// Inside the span there's just what's `written`, and outside it just what there was before.
pub spec fn is_overwritten(before: Track, after: Track, span: Span, written: [Exposure]) -> Bool {
  every exposure: Exposure {
    after.exposures.has(exposure)
      == if span.has(exposure.frame) {
        written.has(exposure)
      } else {
        before.exposures.has(exposure)
      }
  }
}

// Rubs out a span, and writes these exposures there instead. It's refused if the span has a pin.
pub fn Track.overwritten(self, span: Span, written: [Exposure]) -> Track {
  require is_in_order(written)
  require every exposure in written { span.has(exposure.frame) }
  claim fails == @has_pin_in(span)
  claim if succeeds { is_overwritten(self, result, span, written) }

  if @within(span).first_where(exposure => exposure.is_pinned) is some(pin) {
    fail Pinned { frame: pin.frame }
  }

  @spliced(span, written)
}

// Pins or unpins the drawing that's on screen at a frame. If it's only held there, its number is
// written again, so that the pin has a cell of its own.
pub fn Track.with_pin(self, frame: Frame, is_pinned: Bool) -> Track {
  claim result.is_pinned_at(frame) == (is_pinned and @drawing_at(frame) is not none)
  claim every exposure: Exposure {
    exposure.frame == frame or result.exposures.has(exposure) == @exposures.has(exposure)
  }

  claim every other: Frame { result.drawing_at(other) == @drawing_at(other) }

  drawing = @drawing_at(frame) else return self
  if @is_pinned_at(frame) == is_pinned { return self }
  changed = @spliced(Span.single(frame), [Exposure { frame, drawing, is_pinned }])

  // The one cell that differs has the drawing that was on screen there.
  proof is_held(changed, Exposure { frame, drawing, is_pinned }, frame)
  prove every other: Frame { changed.drawing_at(other) == @drawing_at(other) } by {
    same_cells_show_the_same(changed, self, if other < frame { -1 } else { frame }, other)
  }

  changed
}

// From a frame on, the track shows what the original did. If a hold was cut, it's written again.
pub fn Track.resumed(self, original: Track, from: Frame) -> Track {
  proved require every exposure: Exposure {
    exposure.frame < from or @exposures.has(exposure) == original.exposures.has(exposure)
  }

  claim every frame: Frame {
    result.drawing_at(frame)
      == if frame < from { @drawing_at(frame) } else { original.drawing_at(frame) }
  }

  claim every exposure in @exposures { result.exposures.has(exposure) }
  claim every exposure in result.exposures {
    @exposures.has(exposure) or (exposure.frame == from and not exposure.is_pinned)
  }

  drawing = original.drawing_at(from)

  // A cell that has something in it is right already, so nothing is ever written over.
  prove every exposure in @exposures {
    if exposure.frame == from { @drawing_at(from) == drawing }
  } by {
    is_held(self, exposure, from)
  }

  mended = if @drawing_at(from) == drawing {
    self
  } else {
    @spliced(Span.single(from), [Exposure { frame: from, drawing }])
  }

  prove every frame in 0..from { mended.drawing_at(frame) == @drawing_at(frame) } by {
    same_cells_show_the_same(mended, self, -1, frame)
  }

  prove every frame in from..max_frames {
    mended.drawing_at(frame) == original.drawing_at(frame)
  } by {
    same_cells_show_the_same(mended, original, from, frame)
  }

  mended
}

fn Track.spliced(self, span: Span, written: [Exposure]) -> Track {
  require is_in_order(written)
  require every exposure in written { span.has(exposure.frame) }

  above = @exposures.filter(exposure => exposure.frame < span.start)
  below = @exposures.filter(exposure => exposure.frame >= span.end)
  Track { exposures: above + written + below }
}

// No drawing is hidden by a neighbor: each is what's on screen on the frame where it's written.
pub proof fn every_exposure_is_seen(track: Track, index: Size) {
  require index < track.exposures.size
  claim track.drawing_at(track.exposures[index].frame) == track.exposures[index].drawing
}

// An exposure is on screen until another is written.
pub proof fn is_held(track: Track, exposure: Exposure, frame: Int) {
  require track.exposures.has(exposure) and exposure.frame <= frame
  require every other in track.exposures { other.frame <= exposure.frame or other.frame > frame }
  claim track.drawing_at(frame) == exposure.drawing
}

pub proof fn lasts_until_its_end(track: Track, index: Size, shot_length: FrameCount) {
  require index < track.exposures.size

  spec exposure = track.exposures[index]
  claim every frame in exposure.frame..track.end_of(index, shot_length) {
    track.exposure_at(frame) == exposure
  }
}

// Two tracks that show the same on one frame go on doing so, for as long as their cells agree.
pub proof fn same_cells_show_the_same(one: Track, other: Track, from: Int, to: Int) {
  require from <= to and one.drawing_at(from) == other.drawing_at(from)
  require every exposure: Exposure {
    not (from < exposure.frame <= to)
      or one.exposures.has(exposure) == other.exposures.has(exposure)
  }

  claim one.drawing_at(to) == other.drawing_at(to)
}
