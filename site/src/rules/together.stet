// Retimes several tracks as if all their cells were in one column, so that they stay in step.
import ./frames { Frame, Span, max_frames }
import ./retime { Retime, is_sheltered }
import ./track { Exposure, Track }

pub spec fn are_retimed(before: [Track], after: [Track], request: Retime) -> Bool {
  after.size == before.size
    and every i in 0..before.size { retime.is_retimed(before[i], after[i], request) }
}

// Cells that shared a frame still share one, and any others come in the order that they did.
pub spec fn are_in_step(before: [Track], after: [Track]) -> Bool {
  after.size == before.size and every a in 0..before.size {
    every b in 0..before.size { keep_step(before[a], before[b], after[a], after[b]) }
  }
}

pub spec fn keep_step(one: Track, other: Track, one_after: Track, other_after: Track) -> Bool {
  one_after.exposures.size == one.exposures.size
    and other_after.exposures.size == other.exposures.size
    and every i in 0..one.exposures.size {
      every j in 0..other.exposures.size {
        (one.exposures[i].frame < other.exposures[j].frame)
          == (one_after.exposures[i].frame < other_after.exposures[j].frame)
      }
    }
}

// A pin on any of the tracks shelters the cells of them all.
pub spec fn stop_at_every_pin(before: [Track], after: [Track], from: Span) -> Bool {
  after.size == before.size and every a, track in before {
    after[a].exposures.size == track.exposures.size and every i, was in track.exposures {
      every other in before {
        not is_sheltered(other, from, was.frame) or after[a].exposures[i] == was
      }
    }
  }
}

pub spec fn cannot_stay_in_step(tracks: [Track], request: Retime) -> Bool {
  every others: List<Track> {
    not (are_retimed(tracks, others, request) and are_in_step(tracks, others))
  }
}

// Returns none if there's no room to keep the tracks in step.
pub fn retimed(tracks: [Track], request: Retime) -> List<Track>? {
  claim if result is some(after) {
    are_retimed(tracks, after, request)
      and are_in_step(tracks, after)
      and stop_at_every_pin(tracks, after, request.from)
  } else {
    cannot_stay_in_step(tracks, request)
  }

  claim if request.from == request.to { result is some(after) and after == tracks }
  claim never panics

  column = column_of(tracks)
  spaced = retime.retimed(column, request) catch _ {
    prove every others: List<Track> {
      not (are_retimed(tracks, others, request) and are_in_step(tracks, others))
    } by {
      if are_retimed(tracks, others, request) and are_in_step(tracks, others) {
        column_follows(tracks, column, others, request)
      }
    }

    return none
  }

  moves = moves_between(column, spaced)
  tracks.map(track => moved(track, moves))
}

// The harm to avoid is a head that turns after the mouth that's drawn to fit it. Cells that shared
// a frame still do, and beside a pin they're on the very frame that they were.
pub proof fn cells_stay_together(
  before: [Track],
  after: [Track],
  request: Retime,
  a: Size,
  b: Size,
) {
  require are_retimed(before, after, request) and are_in_step(before, after)
  require a < before.size and b < before.size
  claim every i, one in before[a].exposures {
    every j, other in before[b].exposures {
      if one.frame == other.frame {
        after[a].exposures[i].frame == after[b].exposures[j].frame
          and (not other.is_pinned or after[a].exposures[i] == one)
      }
    }
  }
}

spec fn is_column_of(tracks: [Track], column: Track) -> Bool {
  (every cell in column.exposures {
    any track in tracks { track.exposures.has(cell) }
  }) and every track in tracks { is_covered(track, column) }
}

spec fn is_covered(track: Track, column: Track) -> Bool {
  every exposure in track.exposures {
    any cell in column.exposures { stands_for(cell, exposure) }
  }
}

spec fn stands_for(cell: Exposure?, exposure: Exposure) -> Bool {
  cell is some(it) and it.frame == exposure.frame and (it.is_pinned or not exposure.is_pinned)
}

// One cell stands for all those on its frame, and it's a pinned one if there is any.
fn column_of(tracks: [Track]) -> Track {
  claim is_column_of(tracks, result)

  var cells: List<Exposure?> = List.filled(max_frames, none)
  for a, track in tracks {
    invariant are_taken_from(tracks, cells)
    invariant every done in 0..a {
      every exposure in tracks[done].exposures { stands_for(cells[exposure.frame], exposure) }
    }

    for exposure in track.exposures {
      if exposure.is_pinned or cells[exposure.frame] is none { cells[exposure.frame] = exposure }
    }
  }

  var column = List<Exposure>()
  for frame, cell in cells {
    invariant every it in column { it.frame < frame and cells[it.frame] == it }
    invariant every done in 0..frame {
      if cells[done] is some(it) { column.has(it) }
    }

    if cell is some(exposure) { column.push(exposure) }
  }

  Track(column)
}

spec fn are_taken_from(tracks: [Track], cells: [Exposure?]) -> Bool {
  cells.size == max_frames and every frame, cell in cells {
    if cell is some(it) {
      it.frame == frame and any track in tracks { track.exposures.has(it) }
    }
  }
}

// For each frame that has a cell, this gives the frame that the cell has gone to.
fn moves_between(before: Track, after: Track) -> List<Frame> {
  require after.exposures.size == before.exposures.size
  claim result.size == max_frames
  claim every i, was in before.exposures { result[was.frame] == after.exposures[i].frame }
  claim every one in before.exposures {
    every other in before.exposures {
      (one.frame < other.frame) == (result[one.frame] < result[other.frame])
    }
  }

  prove every i in 0..before.exposures.size {
    every j in 0..i {
      before.exposures[j].frame < before.exposures[i].frame
        and after.exposures[j].frame < after.exposures[i].frame
    }
  }

  var moves = List.filled(max_frames, Frame(0))
  for i, was in before.exposures { moves[was.frame] = after.exposures[i].frame }
  moves
}

fn moved(track: Track, moves: [Frame]) -> Track {
  require moves.size == max_frames
  require every i in 1..track.exposures.size {
    moves[track.exposures[i - 1].frame] < moves[track.exposures[i].frame]
  }

  claim never panics
  claim result.exposures.size == track.exposures.size
  claim every i, was in track.exposures {
    result.exposures[i] == Exposure { ..was, frame: moves[was.frame] }
  }

  Track(track.exposures.map(exposure => Exposure { ..exposure, frame: moves[exposure.frame] }))
}

// If the tracks could be retimed in step, then their one column could be retimed too.
proof fn column_follows(tracks: [Track], column: Track, others: [Track], request: Retime) {
  require is_column_of(tracks, column)
  require are_retimed(tracks, others, request) and are_in_step(tracks, others)
  claim any other: Track { retime.is_retimed(column, other, request) }

  spec followed = column.exposures.map(cell => counterpart(tracks, others, cell))
  prove every i in 1..followed.size { followed[i - 1].frame < followed[i].frame }
  prove retime.is_retimed(column, Track(followed), request)
}

// What has become of a cell that one of the tracks had.
spec fn counterpart(tracks: [Track], others: [Track], cell: Exposure) -> Exposure {
  a = tracks.find_where(track => track.exposures.has(cell)) else return cell
  i = tracks[a].exposures.find(cell) else return cell
  others.get(a)?.exposures.get(i) else cell
}
