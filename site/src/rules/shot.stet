// A shot is the whole sheet: the dialogue, and the layers that are timed against it. This file
// has its rules and its plain edits, and each part has an edit that needs specs of its own.
import json { Json }
import ./closing
import ./cycle { Cycle }
import ./frames { Frame, FrameCount, Span, max_frames }
import ./recording { Recording, Start }
import ./retime { CannotRetime, Retime }
import ./rows { Shift }
import ./sketch { Sketch, Stroke }
import ./slide { CannotSlide }
import ./together
import ./track { Drawing, Exposure, Track }

part shot/retiming, shot/sliding, shot/adding_and_cutting

pub const max_layers = 8

pub type Name = Text where 1 <= it.size <= 120
pub type FrameRate = Int where 1 <= it <= 60

// A layer's id also chooses its color.
pub type LayerId = Int where 0 <= it < max_layers

// Each layer numbers its own drawings. `made` has those that have been ticked off.
pub data Layer is Json {
  key id: LayerId,
  name: Name,
  track: Track = Track.empty(),
  made: Set<Drawing> = Set(),
  sketches: Map<Drawing, Sketch> = Map(),
}

pub type Refusal =
  | pinned(layer: Text, frame: Frame)
  | cannot_retime(layer: Text, reason: CannotRetime)
  | no_syllable(frame: Frame)
  | no_drawing(layer: Text, frame: Frame)
  | not_a_drawing(text: Text)
  | too_much_text
  | does_not_fit
  | past_longest_shot
  | rate_is_locked
  | cannot_slide(layer: Text, reason: CannotSlide)
  | syllable_off_sheet(syllable: Text, frame: Int)
  | would_split_recording(staying: Frame, moving: Frame)
  | recording_too_far
  | no_frames_left

pub type Layers = List<Layer> where 1 <= it.size <= max_layers

fn Layer.overwritten(self, span: Span, written: [Exposure]) -> Track {
  @track.overwritten(span, written) catch pin { fail Refusal.pinned(@name, pin.frame) }
}

pub fn Layer.has_pin(self) -> Bool { @track.exposures.any(exposure => exposure.is_pinned) }

// The first layer is the one in front.
pub type Shot {
  pub title: Name,
  pub readonly frame_rate: FrameRate = 24,
  pub readonly length: FrameCount,
  pub readonly dialogue: Map<Frame, Name> = Map(),
  pub readonly layers: Layers,
  pub readonly recording: Recording? = none,
}
  claim every i in 0..@layers.size {
    every j in 0..i { @layers[i].id != @layers[j].id }
  }
  claim every frame, _ in @dialogue { frame < @length }
  // Every exposure is inside the shot, and every pin has a syllable beside it.
  claim every layer in @layers {
    every exposure in layer.track.exposures {
      exposure.frame < @length and (not exposure.is_pinned or @dialogue.has(exposure.frame))
    }
  }
  // These hold for a method that's added later too, unless it's listed.
  claim every method except [
    set_pin,
    slide,
    add_frames,
    cut_frames,
    add_layer,
    remove_layer,
    move_layer,
  ] { has_same_pins(old @layers, @layers) }
  claim every method except [
    set_made,
    add_stroke,
    wipe_sketch,
    rename_layer,
    add_layer,
    remove_layer,
    move_layer,
  ] { has_same_artwork(old @layers, @layers) }
  claim every method except [
    load_recording,
    remove_recording,
    line_up,
    slide,
    add_frames,
    cut_frames,
  ] { @recording == old @recording }
  claim every method except [load_recording, remove_recording, line_up, set_syllable] {
    (@recording is none or @dialogue.is_empty() or @frame_rate == old @frame_rate)
      and keeps_syllables_on_their_sound(old @recording, old @dialogue, @recording, @dialogue)
  }

pub Shot is Json

pub fn Shot.new(take title: Name, length: FrameCount) -> Shot {
  layers: List<Layer> = [
    Layer { id: 0, name: "Mouth" },
    Layer { id: 1, name: "Body" },
    Layer { id: 2, name: "Background" },
  ]

  Shot { title, length, layers }
}

pub fn Shot.whole(self) -> Span { Span { start: 0, end: @length } }

// Every layer has just the pinned poses that it had, on the frames where it had them.
pub spec fn has_same_pins(before: [Layer], after: [Layer]) -> Bool {
  after.size == before.size and every i in 0..before.size {
    every exposure: Exposure {
      not exposure.is_pinned
        or after[i].track.exposures.has(exposure) == before[i].track.exposures.has(exposure)
    }
  }
}

// Every layer has the name, the ticks and the sketches that it had. Only its track may differ.
pub spec fn has_same_artwork(before: [Layer], after: [Layer]) -> Bool {
  after.size == before.size
    and every i in 0..before.size { after[i] == Layer { ..before[i], track: after[i].track } }
}

pub spec fn has_same_settings(before: Shot, after: Shot) -> Bool {
  after.title == before.title
    and after.frame_rate == before.frame_rate
    and after.recording == before.recording
}

// Each syllable is just as many frames into the same recording as it was.
pub spec fn keeps_syllables_on_their_sound(
  old_recording: Recording?,
  old_dialogue: Map<Frame, Name>,
  recording: Recording?,
  dialogue: Map<Frame, Name>,
) -> Bool {
  was = old_recording else return recording is none
  now = recording else return false
  now.id == was.id and every frame, syllable in dialogue {
    any earlier: Frame {
      earlier - was.start == frame - now.start and old_dialogue.get(earlier) == syllable
    }
  }
}

// Nothing differs but the layers.
pub spec fn differs_only_in_layers(before: Shot, after: Shot) -> Bool {
  has_same_settings(before, after)
    and after.length == before.length
    and after.dialogue == before.dialogue
}

// Nothing differs but that this layer has taken the place of the one at `index`.
pub spec fn has_swapped_in(before: Shot, after: Shot, index: Size, layer: Layer) -> Bool {
  differs_only_in_layers(before, after)
    and after.layers.size == before.layers.size
    and every i in 0..before.layers.size {
      after.layers[i] == if i == index { layer } else { before.layers[i] }
    }
}

// Nothing differs but what's written down one layer's column.
pub spec fn differs_only_in_track(before: Shot, after: Shot, index: Size) -> Bool {
  differs_only_in_layers(before, after)
    and has_same_artwork(before.layers, after.layers)
    and every i in 0..before.layers.size {
      i == index or after.layers[i].track == before.layers[i].track
    }
}

// Rubs out a span of one layer, and writes these exposures there.
pub fn Shot.write(edit self, index: Size, span: Span, written: [Exposure]) {
  require index < @layers.size and span.end <= @length
  require track.is_in_order(written)
  require every exposure in written { span.has(exposure.frame) and not exposure.is_pinned }
  spec was = (old @layers)[index].track
  claim differs_only_in_track(old self, self, index)
  claim fails == was.has_pin_in(span)
  claim if fails {
    identical(self, old self)
  } else {
    track.is_overwritten(was, @layers[index].track, span, written)
  }

  @layers[index].track = @layers[index].overwritten(span, written)
}

pub fn Shot.fill(edit self, index: Size, span: Span, pattern: Cycle) {
  require index < @layers.size and span.end <= @length
  spec was = (old @layers)[index].track
  claim differs_only_in_track(old self, self, index)
  claim never panics
  claim fails == was.has_pin_in(span)
  claim if fails {
    identical(self, old self)
  } else {
    cycle.plays(@layers[index].track, span, pattern)
      and cycle.spares_the_rest(was, @layers[index].track, span, @length)
  }

  layer = @layers[index]
  @layers[index].track = cycle.filled(layer.track, span, pattern, @length) catch pin {
    fail Refusal.pinned(layer.name, pin.frame)
  }
}

pub fn Shot.set_pin(edit self, index: Size, frame: Frame, is_pinned: Bool) {
  require index < @layers.size
  spec was = (old @layers)[index].track
  claim never panics
  claim differs_only_in_track(old self, self, index)
  claim fails == (is_pinned and (not (old @dialogue).has(frame) or was.drawing_at(frame) is none))
  claim if fails {
    identical(self, old self)
  } else {
    @layers[index].track.is_pinned_at(frame) == is_pinned
  }

  // Every other cell stays, pinned or not, and the audience sees no difference on any frame.
  claim every exposure: Exposure {
    exposure.frame == frame
      or @layers[index].track.exposures.has(exposure) == was.exposures.has(exposure)
  }

  claim every other: Frame {
    @layers[index].track.drawing_at(other) == was.drawing_at(other)
  }

  layer = @layers[index]
  if is_pinned and not @dialogue.has(frame) { fail Refusal.no_syllable(frame) }
  if is_pinned and layer.track.drawing_at(frame) is none {
    fail Refusal.no_drawing(layer.name, frame)
  }

  @layers[index].track = layer.track.with_pin(frame, is_pinned)
}

// A syllable can be respelled at any time, but only rubbed out if nothing is pinned to it.
pub fn Shot.set_syllable(edit self, frame: Frame, take syllable: Name?) {
  require frame < @length
  claim identical(@layers, old @layers) and @length == old @length
  claim has_same_settings(old self, self)
  claim fails == (old syllable is none and any layer in @layers { layer.track.is_pinned_at(frame) })
  claim if fails { identical(self, old self) } else { @dialogue.get(frame) == old syllable }
  claim every other: Frame {
    other == frame or @dialogue.get(other) == (old @dialogue).get(other)
  }

  if syllable is some(text) {
    @dialogue[frame] = text
  } else if @layers.first_where(layer => layer.track.is_pinned_at(frame)) is some(layer) {
    fail Refusal.pinned(layer.name, frame)
  } else {
    _ = @dialogue.swap_remove(frame)
  }
}

// Shortening a shot drops what's past its new end, unless that has a pin.
pub fn Shot.set_length(edit self, length: FrameCount) {
  claim has_same_artwork(old @layers, @layers) and has_same_settings(old self, self)
  claim fails == any layer in old @layers {
    any exposure in layer.track.exposures { exposure.is_pinned and exposure.frame >= length }
  }

  claim if fails { identical(self, old self) } else { @length == length }
  claim every frame in 0..@length { @dialogue.get(frame) == (old @dialogue).get(frame) }
  claim every i in 0..@layers.size {
    every exposure: Exposure {
      @layers[i].track.exposures.has(exposure)
        == (exposure.frame < @length and (old @layers)[i].track.exposures.has(exposure))
    }
  }

  if length >= @length {
    @length = length
    return
  }

  dropped = Span { start: length, end: @length }
  @layers = @layers.map(layer => Layer { ..layer, track: layer.overwritten(dropped, []) })

  // The pins that are left are all inside the shorter shot, so their syllables stay too.
  prove every layer in @layers {
    every exposure in layer.track.exposures {
      exposure.frame < length and (not exposure.is_pinned or @dialogue.has(exposure.frame))
    }
  }

  @dialogue.retain((frame, _) => frame < length)
  @length = length
}

// At another rate, each syllable would be on another moment of the recording.
pub fn Shot.set_frame_rate(edit self, rate: FrameRate) {
  claim fails == (rate != old @frame_rate and @recording is not none and not @dialogue.is_empty())
  claim identical(self, if fails { old self } else { Shot { ..old self, frame_rate: rate } })

  if rate != @frame_rate and @recording is not none and not @dialogue.is_empty() {
    fail Refusal.rate_is_locked
  }

  @frame_rate = rate
}

// The sound lasts for `frames`. It starts where the recording that it replaces did.
pub fn Shot.load_recording(edit self, id: Text, name: Text, frames: Size) {
  spec start = (old @recording)?.start else 0
  claim @recording == Recording { id, name, start }
  claim @length == max(old @length, min(start + frames, max_frames))
  claim identical(self, Shot { ..old self, recording: @recording, length: @length })

  loaded = Recording { id, name, start: @recording?.start else 0 }
  @length = (loaded.start + frames).clamp(@length, max_frames)
  @recording = loaded
}

pub fn Shot.remove_recording(edit self) {
  claim identical(self, Shot { ..old self, recording: none })

  @recording = none
}

pub fn Shot.line_up(edit self, start: Start) {
  claim identical(self, Shot { ..old self, recording: @recording })
  claim @recording
    == if old @recording is some(was) { some(Recording { ..was, start }) } else { none }

  if edit @recording is some(it) { it.start = start }
}

pub fn Shot.set_made(edit self, index: Size, drawing: Drawing, is_made: Bool) {
  require index < @layers.size
  spec was = (old @layers)[index]
  claim has_swapped_in(old self, self, index, Layer { ..was, made: @layers[index].made })
  claim every other: Drawing {
    @layers[index].made.has(other) == if other == drawing { is_made } else { was.made.has(other) }
  }

  if is_made { @layers[index].made.add(drawing) } else { @layers[index].made.swap_remove(drawing) }
}

pub spec fn differs_only_in_sketch(
  before: Shot,
  after: Shot,
  index: Size,
  drawing: Drawing,
) -> Bool {
  was = before.layers.get(index) else return false
  now = after.layers.get(index) else return false
  has_swapped_in(before, after, index, Layer { ..was, sketches: now.sketches })
    and every other: Drawing {
      other == drawing or now.sketches.get(other) == was.sketches.get(other)
    }
}

pub fn Shot.add_stroke(edit self, index: Size, drawing: Drawing, take stroke: Stroke) {
  require index < @layers.size
  claim differs_only_in_sketch(old self, self, index, drawing)
  claim @layers[index].sketches.get(drawing) is some(now)
    and now.value == ((old @layers)[index].sketches.get(drawing)?.value else []) + [old stroke]

  earlier = @layers[index].sketches.get(drawing)?.value else []
  @layers[index].sketches[drawing] = Frozen.of(earlier + [stroke])
}

pub fn Shot.wipe_sketch(edit self, index: Size, drawing: Drawing) {
  require index < @layers.size
  claim differs_only_in_sketch(old self, self, index, drawing)
  claim not @layers[index].sketches.has(drawing)

  _ = @layers[index].sketches.swap_remove(drawing)
}

// A new layer goes in front of the others.
pub fn Shot.add_layer(edit self) {
  claim differs_only_in_layers(old self, self)
  claim if (old @layers).size == max_layers {
    @layers == old @layers
  } else {
    @layers[1..] == old @layers and @layers[0].track.exposures.is_empty()
  }

  id = List
      .filled_by(max_layers, id => LayerId(id))
      .first_where(id => @layers.all(layer => layer.id != id))
    else return

  if @layers.size < max_layers { @layers.insert(0, Layer { id, name: "Layer {id + 1}" }) }
}

// The last layer stays.
pub fn Shot.remove_layer(edit self, index: Size) {
  require index < @layers.size
  spec was = old @layers
  claim differs_only_in_layers(old self, self)
  claim @layers == if was.size == 1 { was } else { was[..index] + was[index + 1..] }

  if @layers.size > 1 { @layers.remove(index) }
}

pub fn Shot.move_layer(edit self, from: Size, to: Size) {
  require from < @layers.size and to < @layers.size
  claim differs_only_in_layers(old self, self)
  claim is_permutation(@layers, old @layers) and @layers[to] == (old @layers)[from]

  var layers: List<Layer> = @layers
  layer = layers.remove(from)
  layers.insert(to, layer)
  @layers = layers
}

pub fn Shot.rename_layer(edit self, index: Size, take name: Name) {
  require index < @layers.size
  claim has_swapped_in(old self, self, index, Layer { ..(old @layers)[index], name: old name })

  @layers[index].name = name
}
