// Slides a shot's dialogue, and the layers that go with it. slide.stet moves each column.
part of shot

pub spec fn goes_with_dialogue(layer: Layer, ticked: Set<LayerId>) -> Bool {
  ticked.has(layer.id) or any exposure in layer.track.exposures { exposure.is_pinned }
}

pub spec fn follows_slide(
  before: Layer,
  after: Layer,
  distance: Int,
  ticked: Set<LayerId>,
) -> Bool {
  after == Layer { ..before, track: after.track }
    and if goes_with_dialogue(before, ticked) {
      slide.is_slid(before.track, after.track, distance)
    } else {
      after.track == before.track
    }
}

// This many frames would hold the shot as it was, and the syllables and layers that have slid.
pub spec fn has_room_for_slide(
  before: Shot,
  dialogue: Map<Frame, Name>,
  layers: [Layer],
  length: Int,
) -> Bool {
  length >= before.length
    and (every frame, _ in dialogue { frame < length })
    and layers.size == before.layers.size
    and every i in 0..layers.size {
      closing.has_room(before.layers[i].track, layers[i].track, before.length, length)
    }
}

fn Shot.length_for_slide(self, dialogue: Map<Frame, Name>, layers: [Layer]) -> FrameCount {
  require layers.size == @layers.size
  claim has_room_for_slide(self, dialogue, layers, result)
  claim not has_room_for_slide(self, dialogue, layers, result - 1)

  var length = @length
  if dialogue.keys().max() is some(last) { length = max(length, last + 1) }
  for i, layer in layers {
    length = max(length, closing.length_for(@layers[i].track, layer.track, @length))
  }

  length
}

// Moves the recording, the syllables, the layers that have a pin and those that are ticked.
pub fn Shot.slide(edit self, distance: i32, ticked: Set<LayerId>) {
  claim never panics
  claim fails
    == (slide.leaves_sheet(old @dialogue, distance)
      or (old @recording is some(was) and Start.of(was.start + distance) is none)
      or any layer in old @layers {
        goes_with_dialogue(layer, ticked) and slide.is_blocked(layer.track, distance)
      })

  claim if fails { identical(self, old self) }
  claim @title == old @title and @frame_rate == old @frame_rate
  claim if succeeds { slide.are_syllables_slid(old @dialogue, @dialogue, distance) }
  claim if succeeds and old @recording is some(was) {
    @recording is some(now)
      and (now.id, now.name) == (was.id, was.name)
      and now.start == was.start + distance
  }

  claim if succeeds {
    every i, was in old @layers { follows_slide(was, @layers[i], distance, ticked) }
  }

  claim if succeeds {
    has_room_for_slide(old self, @dialogue, @layers, @length)
      and not has_room_for_slide(old self, @dialogue, @layers, @length - 1)
  }

  // The harm to avoid is a mouth that's out of step with its voice. Whichever layers were ticked,
  // each pinned pose is on the moment of the recording that it was on.
  claim if old @recording is some(was) and @recording is some(now) {
    every i, layer in old @layers {
      every j, pose in layer.track.exposures {
        not pose.is_pinned
          or (@layers[i].track.exposures.get(j) is some(moved)
            and moved.is_pinned
            and moved.drawing == pose.drawing
            and now.position_of(moved.frame) == was.position_of(pose.frame))
      }
    }
  }

  dialogue = slide.slid_syllables(@dialogue, distance)
  layers = @layers.map(layer => layer.slid(distance, ticked))
  length = @length_for_slide(dialogue, layers)
  if edit @recording is some(it) {
    it.start = Start.of(it.start + distance) else fail Refusal.recording_too_far
  }

  @length = length
  @dialogue = dialogue
  @layers = layers
}

// A layer goes with the dialogue if it has a pin, or has been ticked.
fn Layer.slid(self, distance: i32, ticked: Set<LayerId>) -> Layer {
  claim fails == (goes_with_dialogue(self, ticked) and slide.is_blocked(@track, distance))
  claim if succeeds { follows_slide(self, result, distance, ticked) }

  if not (@has_pin() or ticked.has(@id)) { return self }
  track = slide.slid(@track, distance) catch reason { fail Refusal.cannot_slide(@name, reason) }
  Layer { ..self, track }
}
