import ./notation { Written, notation_from, notation_of, stretch, track_of }

fn retime_all(notations: [Str], request: Retime) -> List<Text>? {
  (try retimed(notations.map(notation => track_of(notation)), request)).map(notation_of)
}

test "a pin on one track holds its frame on the others" {
  expect retime_all(["1 . . . 2* . . . 3", "4 . 5 . 6 . 7 . 8"], stretch(8, 12))
    == some(["1 . . . 2* . . . . . . . 3", "4 . 5 . 6 . . . 7 . . . 8"])
  expect retime_all(["1 . . . . . . . 2*", "4 . 5 . 6 . . . 7"], stretch(4, 6))
    == some(["1 . . . . . . . 2*", "4 . . 5 . . 6 . 7"])
}

test "cells on one frame need just one, and those on different frames need one each" {
  expect retime_all(["1 . 2 . 3 . 4", "5 . x . 7"], stretch(8, 4)) == some(["1 2 3 4", "5 x 7"])
  expect retime_all(["1 . 2 . 3 . 4", ". 5 . 6 . 7 . 8"], stretch(8, 4)) is none
}

test "a pin leaves no room for another track's cell to pass it" {
  expect retime_all([". . . 1*", "2 . 3"], stretch(2, 3)) is none
}

type Small = Int where 0 <= it <= 10

// The model writes every row's cells in one column by hand, and retimes that.
test "each cell goes where its row would, if all the cells were in one column" (
  drawn: List<(Written, Written, Written)>,
  starts: (Small, Small),
  extras: (Small, Small),
) {
  // Most cells are blank and few are pinned, or there would seldom be room.
  var rows = List<List<Written>>()
  for i, (a, b, c) in drawn.first_items(10) {
    rows.push([a, b, c].map(cell => if cell == :pinned and i % 4 != 2 {
      Written.blank
    } else {
      cell
    }))

    rows.push([:blank, :blank, :blank])
  }

  merged = track_of(notation_from(rows.map(row => {
    if row.has(:pinned) {
      Written.pinned
    } else if row.all(it => it == :blank) {
      :blank
    } else {
      :drawing
    }
  })))

  tracks = List.filled_by(3, layer => track_of(notation_from(rows.map(row => row[layer]))))
  request = Retime {
    from: Span { start: starts.0, end: starts.0 + 1 + extras.0 },
    to: Span { start: starts.1, end: starts.1 + 1 + extras.1 },
  }

  spaced = retime.retimed(merged, request) catch _ {
    expect retimed(tracks, request) is none
    return
  }

  after = retimed(tracks, request) else panic("the one column had room")
  for layer, before in tracks {
    expect after[layer].exposures == before.exposures.map(was => {
      row = merged.exposures.count(cell => cell.frame < was.frame)
      Exposure { ..was, frame: spaced.exposures[row].frame }
    })
  }
}
