import ./notation { notation_of, track_of }

fn fill(notation: Str, span: Span, drawings: Drawings, pattern: Pattern, hold: FrameCount) -> Text {
  notation_of(filled(track_of(notation), span, Cycle { drawings, pattern, hold }, 10))
}

const whole = Span { start: 0, end: 10 }

test "a cycle repeats, and is cut off at the end of its span" {
  expect fill("", whole, [1, 2, 3], :repeat, 1) == "1 2 3 1 2 3 1 2 3 1"
  expect fill("", whole, [1, 2, 3], :repeat, 3) == "1 . . 2 . . 3 . . 1"
}

test "going back and forth shows each end once" {
  expect fill("", whole, [1, 2, 3, 4], :back_and_forth, 1) == "1 2 3 4 3 2 1 2 3 4"
  expect fill("", whole, [1, 2], :back_and_forth, 2) == "1 . 2 . 1 . 2 . 1"
  expect fill("", whole, [7], :back_and_forth, 5) == "7 . . . . 7"
}

test "what was showing comes back after the cycle" {
  span = Span { start: 2, end: 6 }
  expect fill("9", span, [1, 2], :repeat, 2) == "9 . 1 . 2 . 9"
  expect fill("", span, [1, 2], :repeat, 2) == ". . 1 . 2 . x"
  expect fill("9 . . . . . 8*", span, [1, 2], :repeat, 2) == "9 . 1 . 2 . 8*"
}

test "a cycle can't cover a pin" {
  expect fill("1 . 2*", whole, [1, 2], :repeat, 2) fails track.Pinned { frame: 2 }
}

type Few = Int where 1 <= it <= 6

test "a cycle shows what a walk through its drawings would, and changes no other frame" (
  count: Few,
  hold: Few,
  start: Few,
  length: Few,
  pattern: Pattern,
) {
  before = track_of("20 . . 21 . x . . 22 . . . . 23")
  span = Span { start, end: start + length * 3 }
  cycle = Cycle { drawings: List.filled_by(count, i => Drawing(i + 1)), pattern, hold }
  after = filled(before, span, cycle, 30)

  var number = 1, direction = 1, frames_shown = 0
  for frame in 0..30 {
    if not span.has(frame) {
      expect after.drawing_at(frame) == before.drawing_at(frame)
      continue
    }

    expect after.drawing_at(frame) == Drawing.of(number)
    frames_shown += 1
    if frames_shown % hold != 0 or count == 1 { continue }
    if pattern == :back_and_forth and not (1 <= number + direction <= count) { direction *= -1 }
    number = if number + direction > count { 1 } else { number + direction }
  }
}

test "drawings are read as numbers and runs" {
  expect parse_drawings("1-3, 7  9–8") == some([1, 2, 3, 7, 9, 8])
  for text in ["", " , ", "0", "1000", "1-", "-3", "1-2-3", "one", "1-999 1-999"] {
    expect parse_drawings(text) is none
  }
}
