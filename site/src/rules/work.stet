// The work list, which has the distinct drawings that a layer calls for.
import ./frames { Frame, FrameCount }
import ./shot { Layer }
import ./track { Drawing, Track }

// `uses` is how many times its number is written, and `frames` how long it's on screen in all.
pub data Item { key drawing: Drawing, is_made: Bool, first_frame: Frame, uses: Int, frames: Int }

pub spec fn calls_for(track: Track, drawing: Drawing) -> Bool {
  any exposure in track.exposures { exposure.drawing == drawing }
}

// However often a drawing is reused, it's listed once.
pub fn items_of(layer: Layer, shot_length: FrameCount) -> List<Item> {
  claim every i in 0..result.size {
    every j in 0..i { result[j].drawing < result[i].drawing }
  }

  claim every drawing: Drawing {
    (any item in result { item.drawing == drawing }) == calls_for(layer.track, drawing)
  }

  claim every item in result { item.is_made == layer.made.has(item.drawing) }

  distinct_drawings(layer.track).map(drawing => item_for(layer, drawing, shot_length))
}

pub fn count_to_make(items: [Item]) -> Int { items.count(item => not item.is_made) }

pub fn distinct_drawings(track: Track) -> List<Drawing> {
  claim every i in 0..result.size {
    every j in 0..i { result[j] < result[i] }
  }

  claim every drawing: Drawing { result.has(drawing) == calls_for(track, drawing) }

  var drawings = List<Drawing>()
  for exposure in track.exposures {
    invariant every i in 0..drawings.size {
      every j in 0..i { drawings[j] != drawings[i] }
    }

    if exposure.drawing is some(drawing) and not drawings.has(drawing) { drawings.push(drawing) }
  }

  drawings.sorted()
}

fn item_for(layer: Layer, drawing: Drawing, shot_length: FrameCount) -> Item {
  claim result.drawing == drawing and result.is_made == layer.made.has(drawing)

  var item = Item { drawing, is_made: layer.made.has(drawing), first_frame: 0, uses: 0, frames: 0 }
  for i, exposure in layer.track.exposures {
    if exposure.drawing != drawing { continue }
    if item.uses == 0 { item.first_frame = exposure.frame }
    item.uses += 1
    item.frames += layer.track.end_of(i, shot_length) - exposure.frame
  }

  item
}
