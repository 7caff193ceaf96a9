import ./notation { notation_of, track_of }

test "a drawing holds over blank cells, until the next one or a cross" {
  track = track_of(". 1 . . 2 x . 1")
  shown = List.filled_by(10, frame => track.drawing_at(frame) else 0)
  expect shown == [0, 1, 1, 1, 2, 0, 0, 1, 1, 1]
}

test "writing replaces just its own span" {
  written = [Exposure { frame: 2, drawing: 9 }]
  track = track_of("1* 2 3 4 5*").overwritten(Span { start: 1, end: 4 }, written)
  expect notation_of(track) == "1* . 9 . 5*"
}

test "a pinned pose can't be written over" {
  expect track_of("1 . 2* 3").overwritten(Span { start: 1, end: 3 }, []) fails Pinned { frame: 2 }
}

test "pinning a held drawing writes its number again" {
  expect notation_of(track_of("1 . . 2").with_pin(2, true)) == "1 . 1* 2"
  expect notation_of(track_of("1* . . 2*").with_pin(0, false)) == "1 . . 2*"
}

test "an empty frame can't be pinned, and unpinning a hold writes nothing" {
  expect notation_of(track_of("1 x . 2").with_pin(2, true)) == "1 x . 2"
  expect notation_of(track_of("1* . . 2").with_pin(1, false)) == "1* . . 2"
}

test "a saved track is refused if two drawings share a frame" {
  saved = `{"exposures":[{"frame":3,"drawing":1},{"frame":3,"drawing":2}]}`
  expect json.try_decode<Track>(saved) is none
}
