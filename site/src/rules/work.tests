import ./notation { shot_of }

test "a reused drawing is listed once, with all its screen time" {
  var shot = shot_of(12, ["10 . 2 x . 10 . . 2 10"])
  shot.set_made(0, 2, true)
  items = items_of(shot.layers[0], shot.length)
  expect items == [
    Item { drawing: 2, is_made: true, first_frame: 2, uses: 2, frames: 2 },
    Item { drawing: 10, is_made: false, first_frame: 0, uses: 3, frames: 8 },
  ]

  expect count_to_make(items) == 1
}

test "a drawing that's no longer on the sheet isn't listed, even if it was made" {
  var shot = shot_of(12, ["x"])
  shot.set_made(0, 5, true)
  expect items_of(shot.layers[0], shot.length).is_empty()
}
