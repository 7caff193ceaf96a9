// The work list, which has the distinct drawings that a layer calls for.
import ./frames { Frame, FrameCount }
import ./shot { Layer }
import ./track { Drawing, Track }

// `uses` is how many times its number is written, and `frames` how long it's on screen in all.
pub data Item { key drawing: Drawing, is_made: Bool, first_frame: Frame, uses: Int, frames: Int }

pub spec fn calls_for(track: Track, drawing: Drawing) -> Bool {
  any exposure in track.exposures { exposure.drawing == drawing }
}

// How many of the first frames show this drawing.
pub spec fn screen_time(track: Track, drawing: Drawing, frames: Int) -> Int {
  if frames <= 0 { return 0 }
  screen_time(track, drawing, frames - 1)
    + if track.drawing_at(frames - 1) == drawing { 1 } else { 0 }
}

// However often a drawing is reused, it's listed once.
pub fn items_of(layer: Layer, shot_length: FrameCount) -> List<Item> {
  require every exposure in layer.track.exposures { exposure.frame < shot_length }
  claim every i in 0..result.size {
    every j in 0..i { result[j].drawing < result[i].drawing }
  }

  claim every drawing: Drawing {
    (any item in result { item.drawing == drawing }) == calls_for(layer.track, drawing)
  }

  claim every item in result { item.is_made == layer.made.has(item.drawing) }
  claim every item in result {
    item.frames == screen_time(layer.track, item.drawing, shot_length)
  }

  claim every item in result {
    item.uses == layer.track.exposures.count(it => it.drawing == item.drawing)
  }

  distinct_drawings(layer.track).map(drawing => item_for(layer, drawing, shot_length))
}

pub fn count_to_make(items: [Item]) -> Int { items.count(item => not item.is_made) }

pub fn distinct_drawings(track: Track) -> List<Drawing> {
  claim every i in 0..result.size {
    every j in 0..i { result[j] < result[i] }
  }

  claim every drawing: Drawing { result.has(drawing) == calls_for(track, drawing) }

  var drawings = List<Drawing>()
  for exposure in track.exposures {
    invariant every i in 0..drawings.size {
      every j in 0..i { drawings[j] != drawings[i] }
    }

    if exposure.drawing is some(drawing) and not drawings.has(drawing) { drawings.push(drawing) }
  }

  drawings.sorted()
}

fn item_for(layer: Layer, drawing: Drawing, shot_length: FrameCount) -> Item {
  require every exposure in layer.track.exposures { exposure.frame < shot_length }
  claim result.drawing == drawing and result.is_made == layer.made.has(drawing)
  claim result.frames == screen_time(layer.track, drawing, shot_length)
  claim result.uses == layer.track.exposures.count(it => it.drawing == drawing)

  var item = Item { drawing, is_made: layer.made.has(drawing), first_frame: 0, uses: 0, frames: 0 }
  proof held_time(
    layer.track,
    drawing,
    none,
    0,
    layer.track.exposures.first()?.frame else shot_length,
  )
  for i, exposure in layer.track.exposures {
    invariant item.frames
      == screen_time(layer.track, drawing, layer.track.exposures.get(i)?.frame else shot_length)

    proof track.lasts_until_its_end(layer.track, i, shot_length)
    proof held_time(
      layer.track,
      drawing,
      exposure.drawing,
      exposure.frame,
      layer.track.end_of(i, shot_length),
    )
    if exposure.drawing != drawing { continue }
    if item.uses == 0 { item.first_frame = exposure.frame }
    item.uses += 1
    item.frames += layer.track.end_of(i, shot_length) - exposure.frame
  }

  item
}

// A hold adds all of its frames to the screen time of the drawing that's shown, and none to others.
proof fn held_time(track: Track, drawing: Drawing, shown: Drawing?, start: Int, end: Int) {
  require 0 <= start <= end and every frame in start..end { track.drawing_at(frame) == shown }
  claim screen_time(track, drawing, end)
    == screen_time(track, drawing, start) + if shown == drawing { end - start } else { 0 }

  if start < end { held_time(track, drawing, shown, start, end - 1) }
}
