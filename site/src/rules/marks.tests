import ./notation { track_of }

test "a hold runs to the next exposure, or to the end of the shot" {
  expect marks_of(track_of(". 1 . x . 2*"), 7)
    == [:blank, :number(1, false), :hold, :cross, :blank, :number(2, true), :hold]
}

test "runs are cut to their window, and a pin shows only if its frame is inside" {
  runs = runs_of(track_of("1* . . x 2* . 3"), 9, Span { start: 1, end: 5 })
  expect runs == [
    Run { span: Span { start: 1, end: 3 }, drawing: 1, is_pinned: false },
    Run { span: Span { start: 4, end: 5 }, drawing: 2, is_pinned: true },
  ]
}
