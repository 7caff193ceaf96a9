import ./notation { track_of }

test "a hold runs to the next exposure, or to the end of the shot" {
  expect marks_of(track_of(". 1 . x . 2*"), 7)
    == [:blank, :number(1, false), :hold, :cross, :blank, :number(2, true), :hold]
}
