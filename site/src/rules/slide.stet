// Moves a whole track, or the dialogue, by a number of frames. That's negative for earlier.
import ./frames { Frame, max_frames }
import ./shot { Name, Refusal }
import ./track { Exposure, Track }

pub type CannotSlide =
  | off_sheet(cell: Exposure, frame: Int)
  | would_land_on(cell: Exposure, opening: Exposure)

// An unpinned cell on the first frame stays, so that the shot still opens on it.
pub spec fn stays(cell: Exposure) -> Bool { cell.frame == 0 and not cell.is_pinned }

pub spec fn is_slid(before: Track, after: Track, distance: Int) -> Bool {
  after.exposures.size == before.exposures.size and every i, was in before.exposures {
    after.exposures[i].drawing == was.drawing
      and after.exposures[i].is_pinned == was.is_pinned
      and after.exposures[i].frame == if stays(was) { 0 } else { was.frame + distance }
  }
}

// A cell would leave the longest sheet, or land on one that stays.
pub spec fn is_blocked(track: Track, distance: Int) -> Bool {
  any cell in track.exposures {
    not stays(cell)
      and (not (0 <= cell.frame + distance < max_frames)
        or any other in track.exposures { stays(other) and other.frame == cell.frame + distance })
  }
}

pub fn slid(track: Track, distance: i32) -> Track {
  claim fails == is_blocked(track, distance)
  claim if succeeds { is_slid(track, result, distance) }
  claim never panics

  opening = track.exposures.first_where(cell => cell.frame == 0 and not cell.is_pinned)
  var cells = List<Exposure>()
  for cell in track.exposures {
    if opening == cell {
      cells.push(cell)
      continue
    }

    frame = cell.frame + distance
    if not (0 <= frame < max_frames) { fail CannotSlide.off_sheet(cell, frame) }
    if frame == 0 and opening is some(other) { fail CannotSlide.would_land_on(cell, other) }
    cells.push(Exposure { ..cell, frame })
  }

  Track(cells)
}

pub spec fn leaves_sheet(dialogue: Map<Frame, Name>, distance: Int) -> Bool {
  any frame, _ in dialogue { not (0 <= frame + distance < max_frames) }
}

pub spec fn are_syllables_slid(
  before: Map<Frame, Name>,
  after: Map<Frame, Name>,
  distance: Int,
) -> Bool {
  (every frame, syllable in before { after.get(frame + distance) == syllable })
    and every frame, syllable in after { before.get(frame - distance) == syllable }
}

pub fn slid_syllables(dialogue: Map<Frame, Name>, distance: i32) -> Map<Frame, Name> {
  claim fails == leaves_sheet(dialogue, distance)
  claim if succeeds { are_syllables_slid(dialogue, result, distance) }
  claim never panics

  var slid_dialogue = Map<Frame, Name>()
  for frame, syllable in dialogue {
    to = Frame.of(frame + distance) else fail Refusal.syllable_off_sheet(syllable, frame + distance)
    slid_dialogue[to] = syllable
  }

  slid_dialogue
}
