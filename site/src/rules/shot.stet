// A shot is the whole sheet: the dialogue, and the layers that are timed against it.
import json { Json }
import ./cycle { Cycle }
import ./frames { Frame, FrameCount, Span, max_frames }
import ./recording { Recording, Start }
import ./retime { CannotRetime, Retime }
import ./rows { Shift }
import ./sketch { Sketch, Stroke }
import ./slide { CannotSlide }
import ./together
import ./track { Drawing, Exposure, Track }

pub const max_layers = 8

pub type Name = Text where 1 <= it.size <= 120
pub type FrameRate = Int where 1 <= it <= 60

// A layer's id also chooses its color.
pub type LayerId = Int where 0 <= it < max_layers

// Each layer numbers its own drawings. `made` has those that have been ticked off.
pub data Layer is Json {
  key id: LayerId,
  name: Name,
  track: Track = Track.empty(),
  made: Set<Drawing> = Set(),
  sketches: Map<Drawing, Sketch> = Map(),
}

pub type Refusal =
  | pinned(layer: Text, frame: Frame)
  | cannot_retime(layer: Text, reason: CannotRetime)
  | no_syllable(frame: Frame)
  | no_drawing(layer: Text, frame: Frame)
  | not_a_drawing(text: Text)
  | too_much_text
  | does_not_fit
  | past_longest_shot
  | rate_is_locked
  | cannot_slide(layer: Text, reason: CannotSlide)
  | syllable_off_sheet(syllable: Text, frame: Int)
  | would_split_recording(staying: Frame, moving: Frame)
  | recording_too_far
  | no_frames_left

pub type Layers = List<Layer> where 1 <= it.size <= max_layers

fn Layer.overwritten(self, span: Span, written: [Exposure]) -> Track {
  @track.overwritten(span, written) catch pin { fail Refusal.pinned(@name, pin.frame) }
}

fn Layer.retimed_alone(self, request: Retime) -> Track {
  retime.retimed(@track, request) catch reason { fail Refusal.cannot_retime(@name, reason) }
}

fn Layer.cut(self, span: Span, old_length: FrameCount) -> Track {
  rows.cut(@track, span, old_length) catch pin { fail Refusal.pinned(@name, pin.frame) }
}

pub fn Layer.has_pin(self) -> Bool { @track.exposures.any(exposure => exposure.is_pinned) }

// A layer goes with the dialogue if it has a pin, or has been ticked.
fn Layer.slid(self, distance: i32, ticked: Set<LayerId>) -> Layer {
  claim fails == (goes_with_dialogue(self, ticked) and slide.is_blocked(@track, distance))
  claim if succeeds { follows_slide(self, result, distance, ticked) }

  if not (@has_pin() or ticked.has(@id)) { return self }
  track = slide.slid(@track, distance) catch reason { fail Refusal.cannot_slide(@name, reason) }
  Layer { ..self, track }
}

// The first layer is the one in front.
pub type Shot {
  pub title: Name,
  pub readonly frame_rate: FrameRate = 24,
  pub readonly length: FrameCount,
  pub readonly dialogue: Map<Frame, Name> = Map(),
  pub readonly layers: Layers,
  pub readonly recording: Recording? = none,
}
  claim every i in 0..@layers.size {
    every j in 0..i { @layers[i].id != @layers[j].id }
  }
  claim every frame, _ in @dialogue { frame < @length }
  // Every exposure is inside the shot, and every pin has a syllable beside it.
  claim every layer in @layers {
    every exposure in layer.track.exposures {
      exposure.frame < @length and (not exposure.is_pinned or @dialogue.has(exposure.frame))
    }
  }
  // These hold for a method that's added later too, unless it's listed.
  claim every method except [
    set_pin,
    slide,
    add_frames,
    cut_frames,
    add_layer,
    remove_layer,
    move_layer,
  ] { has_same_pins(old @layers, @layers) }
  claim every method except [
    set_made,
    add_stroke,
    wipe_sketch,
    rename_layer,
    add_layer,
    remove_layer,
    move_layer,
  ] { has_same_artwork(old @layers, @layers) }
  claim every method except [
    load_recording,
    remove_recording,
    line_up,
    slide,
    add_frames,
    cut_frames,
  ] { @recording == old @recording }
  claim every method except [load_recording, remove_recording, line_up, set_syllable] {
    (@recording is none or @dialogue.is_empty() or @frame_rate == old @frame_rate)
      and keeps_syllables_on_their_sound(old @recording, old @dialogue, @recording, @dialogue)
  }

pub Shot is Json

pub fn Shot.new(take title: Name, length: FrameCount) -> Shot {
  layers: List<Layer> = [
    Layer { id: 0, name: "Mouth" },
    Layer { id: 1, name: "Body" },
    Layer { id: 2, name: "Background" },
  ]

  Shot { title, length, layers }
}

pub fn Shot.whole(self) -> Span { Span { start: 0, end: @length } }

// Every layer has just the pinned poses that it had, on the frames where it had them.
pub spec fn has_same_pins(before: [Layer], after: [Layer]) -> Bool {
  after.size == before.size and every i in 0..before.size {
    every exposure: Exposure {
      not exposure.is_pinned
        or after[i].track.exposures.has(exposure) == before[i].track.exposures.has(exposure)
    }
  }
}

// Every layer has the name, the ticks and the sketches that it had. Only its track may differ.
pub spec fn has_same_artwork(before: [Layer], after: [Layer]) -> Bool {
  after.size == before.size
    and every i in 0..before.size { after[i] == Layer { ..before[i], track: after[i].track } }
}

pub spec fn has_same_settings(before: Shot, after: Shot) -> Bool {
  after.title == before.title
    and after.frame_rate == before.frame_rate
    and after.recording == before.recording
}

// Each syllable is just as many frames into the same recording as it was.
pub spec fn keeps_syllables_on_their_sound(
  old_recording: Recording?,
  old_dialogue: Map<Frame, Name>,
  recording: Recording?,
  dialogue: Map<Frame, Name>,
) -> Bool {
  was = old_recording else return recording is none
  now = recording else return false
  now.id == was.id and every frame, syllable in dialogue {
    any earlier: Frame {
      earlier - was.start == frame - now.start and old_dialogue.get(earlier) == syllable
    }
  }
}

// Nothing differs but the layers.
pub spec fn differs_only_in_layers(before: Shot, after: Shot) -> Bool {
  has_same_settings(before, after)
    and after.length == before.length
    and after.dialogue == before.dialogue
}

// Nothing differs but that this layer has taken the place of the one at `index`.
pub spec fn has_swapped_in(before: Shot, after: Shot, index: Size, layer: Layer) -> Bool {
  differs_only_in_layers(before, after)
    and after.layers.size == before.layers.size
    and every i in 0..before.layers.size {
      after.layers[i] == if i == index { layer } else { before.layers[i] }
    }
}

// Nothing differs but what's written down one layer's column.
pub spec fn differs_only_in_track(before: Shot, after: Shot, index: Size) -> Bool {
  differs_only_in_layers(before, after)
    and has_same_artwork(before.layers, after.layers)
    and every i in 0..before.layers.size {
      i == index or after.layers[i].track == before.layers[i].track
    }
}

// The layers from `first` to `last` are retimed, and nothing else differs but the shot's length.
pub spec fn is_retimed(
  before: Shot,
  after: Shot,
  first: Size,
  last: Size,
  request: Retime,
) -> Bool {
  has_same_settings(before, after)
    and after.dialogue == before.dialogue
    and has_same_artwork(before.layers, after.layers)
    and every i in 0..before.layers.size {
      if first <= i <= last {
        retime.is_retimed(before.layers[i].track, after.layers[i].track, request)
      } else {
        after.layers[i].track == before.layers[i].track
      }
    }
}

pub spec fn stops_at_pins(before: Shot, after: Shot, from: Span) -> Bool {
  after.layers.size == before.layers.size and every i in 0..before.layers.size {
    retime.stops_at_pins(before.layers[i].track, after.layers[i].track, from)
  }
}

// One of the layers from `first` to `last` has no timing at all that would meet the request.
pub spec fn is_impossible(shot: Shot, first: Size, last: Size, request: Retime) -> Bool {
  any i in 0..shot.layers.size {
    first <= i <= last
      and every other: Track { not retime.is_retimed(shot.layers[i].track, other, request) }
  }
}

// This many frames would hold the shot as it was, the new range, all that's written, and as much of
// each closing pose as the longest shot has room for.
pub spec fn is_long_enough(before: Shot, after: Shot, request: Retime, length: Int) -> Bool {
  length >= max(before.length, request.to.end)
    and after.layers.size == before.layers.size
    and every i, layer in after.layers {
      (every exposure in layer.track.exposures { exposure.frame < length })
        and (length >= max_frames
          or retime.keeps_closing_pose(
            before.layers[i].track,
            layer.track,
            request.from,
            before.length,
            length,
          ))
    }
}

pub spec fn is_just_long_enough(before: Shot, after: Shot, request: Retime) -> Bool {
  is_long_enough(before, after, request, after.length)
    and not is_long_enough(before, after, request, after.length - 1)
}

pub fn Shot.tracks(self, first: Size, last: Size) -> List<Track> {
  require first <= last < @layers.size
  claim result.size == last - first + 1
  claim every i in first..=last { result[i - first] == @layers[i].track }

  @layers[first..last + 1].map(layer => layer.track)
}

// Either the layers from `first` to `last` have moved as one column, or there was no room for that.
pub spec fn is_true_of_step(
  is_in_step: Bool,
  before: Shot,
  after: Shot,
  first: Size,
  last: Size,
  request: Retime,
) -> Bool {
  first <= last < before.layers.size
    and last < after.layers.size
    and if is_in_step {
      together.are_in_step(before.tracks(first, last), after.tracks(first, last))
        and together.stop_at_every_pin(
          before.tracks(first, last),
          after.tracks(first, last),
          request.from,
        )
    } else {
      together.cannot_stay_in_step(before.tracks(first, last), request)
    }
}

// Retimes the layers from `first` to `last`, or else none of them. The dialogue is a recording, so
// it stays as it is. If drawings go past the end of the shot, the shot grows. Returns false if
// there was no room to keep the layers in step, so that each was retimed alone.
pub fn Shot.retime(edit self, first: Size, last: Size, request: Retime) -> ignorable Bool {
  require first <= last < @layers.size
  claim if fails {
    identical(self, old self) and is_impossible(self, first, last, request)
  }

  claim if succeeds { is_retimed(old self, self, first, last, request) }
  claim if succeeds { is_just_long_enough(old self, self, request) }
  claim if succeeds { stops_at_pins(old self, self, request.from) }
  claim if succeeds {
    is_true_of_step(result, old self, self, first, last, request)
  }

  claim if request.from == request.to and request.to.end <= old @length {
    succeeds and self == old self
  }

  claim identical(@dialogue, old @dialogue)
  claim every i in 0..@layers.size {
    first <= i <= last or identical(@layers[i], (old @layers)[i])
  }

  in_step = together.retimed(@tracks(first, last), request)
  var layers = @layers, length = max(@length, request.to.end)
  for i in first..last + 1 {
    layer = @layers[i]
    track = if in_step is some(tracks) { tracks[i - first] } else { layer.retimed_alone(request) }
    length = max(length, retime.length_for(layer.track, track, request.from, @length))
    layers[i].track = track
  }

  @length = length
  @layers = layers
  in_step is not none
}

pub spec fn goes_with_dialogue(layer: Layer, ticked: Set<LayerId>) -> Bool {
  ticked.has(layer.id) or any exposure in layer.track.exposures { exposure.is_pinned }
}

pub spec fn follows_slide(
  before: Layer,
  after: Layer,
  distance: Int,
  ticked: Set<LayerId>,
) -> Bool {
  after == Layer { ..before, track: after.track }
    and if goes_with_dialogue(before, ticked) {
      slide.is_slid(before.track, after.track, distance)
    } else {
      after.track == before.track
    }
}

// This many frames would hold the shot as it was, and the syllables and layers that have slid.
pub spec fn has_room_for_slide(
  before: Shot,
  dialogue: Map<Frame, Name>,
  layers: [Layer],
  length: Int,
) -> Bool {
  length >= before.length
    and (every frame, _ in dialogue { frame < length })
    and layers.size == before.layers.size
    and every i in 0..layers.size {
      slide.has_room(before.layers[i].track, layers[i].track, before.length, length)
    }
}

fn Shot.length_for_slide(self, dialogue: Map<Frame, Name>, layers: [Layer]) -> FrameCount {
  require layers.size == @layers.size
  claim has_room_for_slide(self, dialogue, layers, result)
  claim not has_room_for_slide(self, dialogue, layers, result - 1)

  var length = @length
  if dialogue.keys().max() is some(last) { length = max(length, last + 1) }
  for i, layer in layers {
    length = max(length, slide.length_for(@layers[i].track, layer.track, @length))
  }

  length
}

// Moves the recording, the syllables, the layers that have a pin and those that are ticked.
pub fn Shot.slide(edit self, distance: i32, ticked: Set<LayerId>) {
  claim never panics
  claim fails
    == (slide.leaves_sheet(old @dialogue, distance)
      or (old @recording is some(was) and Start.of(was.start + distance) is none)
      or any layer in old @layers {
        goes_with_dialogue(layer, ticked) and slide.is_blocked(layer.track, distance)
      })

  claim if fails { identical(self, old self) }
  claim @title == old @title and @frame_rate == old @frame_rate
  claim if succeeds { slide.are_syllables_slid(old @dialogue, @dialogue, distance) }
  claim if succeeds and old @recording is some(was) {
    @recording is some(now)
      and (now.id, now.name) == (was.id, was.name)
      and now.start == was.start + distance
  }

  claim if succeeds {
    every i, was in old @layers { follows_slide(was, @layers[i], distance, ticked) }
  }

  claim if succeeds {
    has_room_for_slide(old self, @dialogue, @layers, @length)
      and not has_room_for_slide(old self, @dialogue, @layers, @length - 1)
  }

  // The harm to avoid is a mouth that's out of step with its voice. Whichever layers were ticked,
  // each pinned pose is on the moment of the recording that it was on.
  claim if old @recording is some(was) and @recording is some(now) {
    every i, layer in old @layers {
      every j, pose in layer.track.exposures {
        not pose.is_pinned
          or (@layers[i].track.exposures.get(j) is some(moved)
            and moved.is_pinned
            and moved.drawing == pose.drawing
            and now.position_of(moved.frame) == was.position_of(pose.frame))
      }
    }
  }

  dialogue = slide.slid_syllables(@dialogue, distance)
  layers = @layers.map(layer => layer.slid(distance, ticked))
  length = @length_for_slide(dialogue, layers)
  if edit @recording is some(it) {
    it.start = Start.of(it.start + distance) else fail Refusal.recording_too_far
  }

  @length = length
  @dialogue = dialogue
  @layers = layers
}

// The length, the syllables and the recording have followed the rows, and nothing else differs but
// the tracks.
pub spec fn follows_rows(before: Shot, after: Shot, shift: Shift) -> Bool {
  after.title == before.title
    and after.frame_rate == before.frame_rate
    and after.length == before.length + shift.distance
    and has_same_artwork(before.layers, after.layers)
    and rows.are_syllables_shifted(before.dialogue, after.dialogue, shift)
    and rows.follows_syllables(before.recording, after.recording, before.dialogue, shift)
}

// Every layer shows on frame `now` what it did on frame `was`.
pub spec fn has_same_picture(before: Shot, was: Int, after: Shot, now: Int) -> Bool {
  after.layers.size == before.layers.size and every i in 0..before.layers.size {
    after.layers[i].track.drawing_at(now) == before.layers[i].track.drawing_at(was)
  }
}

// Frame `now` has the picture, the syllable and the pins that frame `was` had.
pub spec fn is_same_row(before: Shot, was: Frame, after: Shot, now: Frame) -> Bool {
  has_same_picture(before, was, after, now)
    and after.dialogue.get(now) == before.dialogue.get(was)
    and every i in 0..before.layers.size {
      after.layers[i].track.is_pinned_at(now) == before.layers[i].track.is_pinned_at(was)
    }
}

// Puts blank frames below the frame `after`.
pub fn Shot.add_frames(edit self, after: Frame, count: Int) {
  require after < @length and count >= 1
  claim never panics
  claim fails
    == (old @length + count > max_frames
      or rows.cannot_follow(old @recording, old @dialogue, Shift.adding(after, count)))

  claim if fails { identical(self, old self) }
  claim if succeeds {
    follows_rows(old self, self, Shift.adding(after, count)) and every i, was in old @layers {
      rows.are_cells_shifted(was.track, @layers[i].track, Shift.adding(after, count))
    }
  }

  // The harm to avoid is a change to what the audience sees, other than a longer hold.
  claim if succeeds {
    every frame in 0..old @length {
      is_same_row(old self, frame, self, if frame <= after { frame } else { frame + count })
    }
  }

  claim if succeeds {
    every frame in after..=after + count { has_same_picture(old self, after, self, frame) }
  }

  if count > max_frames - @length { fail Refusal.past_longest_shot }
  shift = Shift.adding(after, count)
  @recording = rows.shifted_recording(@recording, @dialogue, shift)
  @dialogue = rows.shifted_syllables(@dialogue, shift)
  @layers = @layers.map(layer => Layer { ..layer, track: rows.shifted_cells(layer.track, shift) })
  @length += count

  prove every i, was in old @layers { rows.are_cells_shifted(was.track, @layers[i].track, shift) }
  prove every i in 0..@layers.size {
    every frame in 0..old @length {
      rows.is_same_frame(
        (old @layers)[i].track,
        frame,
        @layers[i].track,
        if frame <= after { frame } else { frame + count },
      )
    }
  } by {
    rows.adding_keeps_frame((old @layers)[i].track, @layers[i].track, after, count, frame)
  }

  prove every i in 0..@layers.size {
    every frame in after..=after + count {
      @layers[i].track.drawing_at(frame) == (old @layers)[i].track.drawing_at(after)
    }
  } by {
    rows.shows_after_shift((old @layers)[i].track, @layers[i].track, shift, frame)
  }
}

// Takes these frames out, unless one has a pin, and closes the gap.
pub fn Shot.cut_frames(edit self, span: Span) {
  require span.end <= @length
  spec shift = Shift.cutting(span)
  claim never panics
  claim fails
    == (span.length() == old @length
      or (any layer in old @layers { layer.track.has_pin_in(span) })
      or rows.cannot_follow(old @recording, old @dialogue, shift))

  claim if fails { identical(self, old self) }
  claim if succeeds {
    follows_rows(old self, self, shift) and every i, was in old @layers {
      rows.is_cut(was.track, @layers[i].track, span, old @length)
    }
  }

  // The harm to avoid is a frame that's kept, but loses the hold that it was showing.
  claim if succeeds {
    every frame in 0..@length {
      is_same_row(
        old self,
        if frame < span.start { frame } else { frame + span.length() },
        self,
        frame,
      )
    }
  }

  if span.length() == @length { fail Refusal.no_frames_left }
  layers = @layers.map(layer => Layer { ..layer, track: layer.cut(span, @length) })
  @recording = rows.shifted_recording(@recording, @dialogue, Shift.cutting(span))
  @dialogue = rows.shifted_syllables(@dialogue, Shift.cutting(span))
  @layers = layers
  @length -= span.length()

  prove every i in 0..@layers.size {
    every frame in 0..@length {
      rows.is_same_frame(
        (old @layers)[i].track,
        if frame < span.start { frame } else { frame + span.length() },
        @layers[i].track,
        frame,
      )
    }
  } by {
    rows.cutting_keeps_frame((old @layers)[i].track, @layers[i].track, span, old @length, frame)
  }

  // Each pin has gone where its syllable did, since the cell that closes a gap has none.
  prove every i in 0..@layers.size {
    every cell in @layers[i].track.exposures {
      cell.frame < @length and (not cell.is_pinned or @dialogue.has(cell.frame))
    }
  } by {
    prove rows.comes_from((old @layers)[i].track, cell, shift)
      or (cell.frame == span.start and span.end < old @length and not cell.is_pinned)
  }
}

// This is only here for its claim: frames that have just been added can always be cut again, and
// that gives the shot back.
pub fn added_and_cut(shot: Shot, after: Frame, count: FrameCount) -> Shot? {
  require after < shot.length
  claim result == shot
  claim never panics

  var longer = copy shot
  longer.add_frames(after, count) catch _ { return longer }
  added = Span { start: after + 1, end: after + 1 + count }

  // The cut has the same syllables on each side as the addition had, and no pin inside it.
  prove every frame, _ in shot.dialogue {
    longer.dialogue.has(if frame <= after { frame } else { frame + count })
  }

  prove not rows.cannot_follow(longer.recording, longer.dialogue, Shift.cutting(added))
  prove every layer in longer.layers { not layer.track.has_pin_in(added) }

  var last = copy longer
  last.cut_frames(added) catch _ { return none }

  prove every i in 0..shot.layers.size { last.layers[i].track == shot.layers[i].track } by {
    rows.cutting_restores_track(
      shot.layers[i].track,
      longer.layers[i].track,
      last.layers[i].track,
      after,
      count,
      longer.length,
    )
  }

  prove last.layers == shot.layers
  last
}

// Rubs out a span of one layer, and writes these exposures there.
pub fn Shot.write(edit self, index: Size, span: Span, written: [Exposure]) {
  require index < @layers.size and span.end <= @length
  require track.is_in_order(written)
  require every exposure in written { span.has(exposure.frame) and not exposure.is_pinned }
  spec was = (old @layers)[index].track
  claim has_same_pins(old @layers, @layers) and differs_only_in_track(old self, self, index)
  claim fails == was.has_pin_in(span)
  claim if fails {
    identical(self, old self)
  } else {
    track.is_overwritten(was, @layers[index].track, span, written)
  }

  @layers[index].track = @layers[index].overwritten(span, written)
}

pub fn Shot.fill(edit self, index: Size, span: Span, pattern: Cycle) {
  require index < @layers.size and span.end <= @length
  spec was = (old @layers)[index].track
  claim has_same_pins(old @layers, @layers) and differs_only_in_track(old self, self, index)
  claim never panics
  claim fails == was.has_pin_in(span)
  claim if fails {
    identical(self, old self)
  } else {
    cycle.plays(@layers[index].track, span, pattern)
      and cycle.spares_the_rest(was, @layers[index].track, span, @length)
  }

  layer = @layers[index]
  @layers[index].track = cycle.filled(layer.track, span, pattern, @length) catch pin {
    fail Refusal.pinned(layer.name, pin.frame)
  }
}

pub fn Shot.set_pin(edit self, index: Size, frame: Frame, is_pinned: Bool) {
  require index < @layers.size
  spec was = (old @layers)[index].track
  claim never panics
  claim differs_only_in_track(old self, self, index)
  claim fails == (is_pinned and (not (old @dialogue).has(frame) or was.drawing_at(frame) is none))
  claim if fails {
    identical(self, old self)
  } else {
    @layers[index].track.is_pinned_at(frame) == is_pinned
  }

  // Every other cell stays, pinned or not, and the audience sees no difference on any frame.
  claim every exposure: Exposure {
    exposure.frame == frame
      or @layers[index].track.exposures.has(exposure) == was.exposures.has(exposure)
  }

  claim every other: Frame {
    @layers[index].track.drawing_at(other) == was.drawing_at(other)
  }

  layer = @layers[index]
  if is_pinned and not @dialogue.has(frame) { fail Refusal.no_syllable(frame) }
  if is_pinned and layer.track.drawing_at(frame) is none {
    fail Refusal.no_drawing(layer.name, frame)
  }

  @layers[index].track = layer.track.with_pin(frame, is_pinned)
}

// A syllable can be respelled at any time, but only rubbed out if nothing is pinned to it.
pub fn Shot.set_syllable(edit self, frame: Frame, take syllable: Name?) {
  require frame < @length
  claim identical(@layers, old @layers) and @length == old @length
  claim has_same_settings(old self, self)
  claim fails == (old syllable is none and any layer in @layers { layer.track.is_pinned_at(frame) })
  claim if fails { identical(self, old self) } else { @dialogue.get(frame) == old syllable }
  claim every other: Frame {
    other == frame or @dialogue.get(other) == (old @dialogue).get(other)
  }

  if syllable is some(text) {
    @dialogue[frame] = text
  } else if @layers.first_where(layer => layer.track.is_pinned_at(frame)) is some(layer) {
    fail Refusal.pinned(layer.name, frame)
  } else {
    _ = @dialogue.swap_remove(frame)
  }
}

// Shortening a shot drops what's past its new end, unless that has a pin.
pub fn Shot.set_length(edit self, length: FrameCount) {
  claim has_same_pins(old @layers, @layers)
  claim has_same_artwork(old @layers, @layers) and has_same_settings(old self, self)
  claim fails == any layer in old @layers {
    any exposure in layer.track.exposures { exposure.is_pinned and exposure.frame >= length }
  }

  claim if fails { identical(self, old self) } else { @length == length }
  claim every frame in 0..@length { @dialogue.get(frame) == (old @dialogue).get(frame) }
  claim every i in 0..@layers.size {
    every exposure: Exposure {
      @layers[i].track.exposures.has(exposure)
        == (exposure.frame < @length and (old @layers)[i].track.exposures.has(exposure))
    }
  }

  if length >= @length {
    @length = length
    return
  }

  dropped = Span { start: length, end: @length }
  @layers = @layers.map(layer => Layer { ..layer, track: layer.overwritten(dropped, []) })

  // The pins that are left are all inside the shorter shot, so their syllables stay too.
  prove every layer in @layers {
    every exposure in layer.track.exposures {
      exposure.frame < length and (not exposure.is_pinned or @dialogue.has(exposure.frame))
    }
  }

  @dialogue.retain((frame, _) => frame < length)
  @length = length
}

// At another rate, each syllable would be on another moment of the recording.
pub fn Shot.set_frame_rate(edit self, rate: FrameRate) {
  claim fails == (rate != old @frame_rate and @recording is not none and not @dialogue.is_empty())
  claim identical(self, if fails { old self } else { Shot { ..old self, frame_rate: rate } })

  if rate != @frame_rate and @recording is not none and not @dialogue.is_empty() {
    fail Refusal.rate_is_locked
  }

  @frame_rate = rate
}

// The sound lasts for `frames`. It starts where the recording that it replaces did.
pub fn Shot.load_recording(edit self, id: Text, name: Text, frames: Size) {
  spec start = (old @recording)?.start else 0
  claim @recording == Recording { id, name, start }
  claim @length == max(old @length, min(start + frames, max_frames))
  claim identical(self, Shot { ..old self, recording: @recording, length: @length })

  loaded = Recording { id, name, start: @recording?.start else 0 }
  @length = (loaded.start + frames).clamp(@length, max_frames)
  @recording = loaded
}

pub fn Shot.remove_recording(edit self) {
  claim identical(self, Shot { ..old self, recording: none })

  @recording = none
}

pub fn Shot.line_up(edit self, start: Start) {
  claim identical(self, Shot { ..old self, recording: @recording })
  claim @recording
    == if old @recording is some(was) { some(Recording { ..was, start }) } else { none }

  if edit @recording is some(it) { it.start = start }
}

pub fn Shot.set_made(edit self, index: Size, drawing: Drawing, is_made: Bool) {
  require index < @layers.size
  spec was = (old @layers)[index]
  claim has_swapped_in(old self, self, index, Layer { ..was, made: @layers[index].made })
  claim every other: Drawing {
    @layers[index].made.has(other) == if other == drawing { is_made } else { was.made.has(other) }
  }

  if is_made { @layers[index].made.add(drawing) } else { @layers[index].made.swap_remove(drawing) }
}

pub spec fn differs_only_in_sketch(
  before: Shot,
  after: Shot,
  index: Size,
  drawing: Drawing,
) -> Bool {
  was = before.layers.get(index) else return false
  now = after.layers.get(index) else return false
  has_swapped_in(before, after, index, Layer { ..was, sketches: now.sketches })
    and every other: Drawing {
      other == drawing or now.sketches.get(other) == was.sketches.get(other)
    }
}

pub fn Shot.add_stroke(edit self, index: Size, drawing: Drawing, take stroke: Stroke) {
  require index < @layers.size
  claim differs_only_in_sketch(old self, self, index, drawing)
  claim @layers[index].sketches.get(drawing) is some(now)
    and now.value == ((old @layers)[index].sketches.get(drawing)?.value else []) + [old stroke]

  earlier = @layers[index].sketches.get(drawing)?.value else []
  @layers[index].sketches[drawing] = Frozen.of(earlier + [stroke])
}

pub fn Shot.wipe_sketch(edit self, index: Size, drawing: Drawing) {
  require index < @layers.size
  claim differs_only_in_sketch(old self, self, index, drawing)
  claim not @layers[index].sketches.has(drawing)

  _ = @layers[index].sketches.swap_remove(drawing)
}

// A new layer goes in front of the others.
pub fn Shot.add_layer(edit self) {
  claim differs_only_in_layers(old self, self)
  claim if (old @layers).size == max_layers {
    @layers == old @layers
  } else {
    @layers[1..] == old @layers and @layers[0].track.exposures.is_empty()
  }

  id = List
      .filled_by(max_layers, id => LayerId(id))
      .first_where(id => @layers.all(layer => layer.id != id))
    else return

  if @layers.size < max_layers { @layers.insert(0, Layer { id, name: "Layer {id + 1}" }) }
}

// The last layer stays.
pub fn Shot.remove_layer(edit self, index: Size) {
  require index < @layers.size
  spec was = old @layers
  claim differs_only_in_layers(old self, self)
  claim @layers == if was.size == 1 { was } else { was[..index] + was[index + 1..] }

  if @layers.size > 1 { @layers.remove(index) }
}

pub fn Shot.move_layer(edit self, from: Size, to: Size) {
  require from < @layers.size and to < @layers.size
  claim differs_only_in_layers(old self, self)
  claim is_permutation(@layers, old @layers) and @layers[to] == (old @layers)[from]

  var layers: List<Layer> = @layers
  layer = layers.remove(from)
  layers.insert(to, layer)
  @layers = layers
}

pub fn Shot.rename_layer(edit self, index: Size, take name: Name) {
  require index < @layers.size
  claim has_swapped_in(old self, self, index, Layer { ..(old @layers)[index], name: old name })

  @layers[index].name = name
}
