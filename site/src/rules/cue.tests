test "a span's cue starts as far into the recording as the span does" {
  late = Recording { id: "a", name: "a.wav", start: 4 }
  expect cue_for(late, Span { start: 16, end: 22 }, 24, 9.0) == Cue { at: 9.0, from: 0.5, to: 0.75 }
  expect cue_for(late, Span.single(0), 8, 9.0) == Cue { at: 9.0, from: -0.5, to: -0.375 }
}

test "only the part that's in the recording, and still to come, is played" {
  cue = Cue { at: 10.0, from: -1.0, to: 3.0 }
  expect cue.playable(9.0, 2.0) == Cue { at: 11.0, from: 0.0, to: 2.0 }
  expect cue.playable(11.5, 9.0) == Cue { at: 11.5, from: 0.5, to: 3.0 }
  expect cue.playable(14.0, 9.0) is none
  expect Cue { at: 10.0, from: -1.0, to: 0.0 }.playable(9.0, 2.0) is none
  expect Cue { at: 10.0, from: 2.0, to: 3.0 }.playable(9.0, 2.0) is none
}

test "the first pass starts on the playhead's frame, and the rest at the top of the range" {
  range = Span { start: 12, end: 18 }
  expect pass_after(range, 15, 0) == Span { start: 15, end: 18 }
  expect pass_after(range, 15, 3) == range and pass_after(range, 15, 6003) == range
}
