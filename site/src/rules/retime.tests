import ./notation { Written, notation_of, track_of }

// The frames here count from 1, and include both ends, as they do on the page.
fn retime(notation: Str, from: (Int, Int), to: (Int, Int)) -> Text {
  request = Retime {
    from: Span { start: from.0 - 1, end: from.1 },
    to: Span { start: to.0 - 1, end: to.1 },
  }

  notation_of(retimed(track_of(notation), request))
}

test "drawings on ones are stretched onto twos, and squeezed back" {
  expect retime("1 2 3 4", (1, 4), (1, 8)) == "1 . 2 . 3 . 4"
  expect retime("1 . 2 . 3 . 4", (1, 8), (1, 4)) == "1 2 3 4"
}

test "long and short holds keep their proportions" {
  expect retime("1 . . . 2 . 3 . 9", (1, 8), (1, 12)) == "1 . . . . . 2 . . 3 . . 9"
}

test "the stretch is shared out on each side of a pin" {
  expect retime("1 2 3* 4 5", (1, 5), (1, 8)) == "1 2 3* . 4 . 5"
  expect retime("9 . . . 1 2 3* 4 5", (5, 9), (3, 12)) == "9 . 1 . 2 . 3* . 4 . 5"
}

test "what's between two pins is left alone" {
  expect retime("1* . 2 3* 4", (1, 5), (1, 7)) == "1* . 2 3* . 4"
}

test "later drawings slide along as far as the next pin" {
  expect retime("1 2 3 . 4 . . . 5* . 6", (1, 2), (1, 4)) == "1 . 2 . 3 . 4 . 5* . 6"
  expect retime("1 . 2 . 3 . 4* . 5", (1, 4), (1, 2)) == "1 2 3 . . . 4* . 5"
}

test "drawings that are pushed against a pin close up, to a frame each" {
  expect retime("1 2 3 . 4 . 5*", (1, 2), (1, 4)) == "1 . 2 . 3 4 5*"
  expect retime("1 2 3 . 4 . 5*", (1, 2), (1, 5)) fails CannotRetime.crowded(3, 5, 6)
}

test "a short hold keeps its frame when a span is squeezed" {
  expect retime("1 2 3 . . . . . . . . . 9", (1, 12), (1, 4)) == "1 2 3 . 9"
}

test "stretching part of a hold makes it longer" {
  expect retime("1 . . . 2", (2, 3), (2, 6)) == "1 . . . . . . 2"
}

test "earlier drawings give way only as far as they have to" {
  expect retime("1 . 2 . 3 . 4 5", (7, 8), (5, 8)) == "1 . 2 3 4 . 5"
}

test "a cross is retimed as a drawing is" { expect retime("1 x 2", (1, 3), (1, 6)) == "1 . x . 2" }

test "there has to be a frame for every drawing" {
  expect retime("1 . 2 . 3 . 4", (1, 8), (1, 2)) fails CannotRetime.crowded(4, 0, 1)
  expect retime("1 . 2", (3, 4), (1, 4)) fails CannotRetime.crowded(1, 0, -1)
}

test "a span can't leave its own pin behind, or run over another" {
  expect retime("1 . . 2* . 3", (1, 6), (1, 3)) fails CannotRetime.would_move_pin(3)
  expect retime("1 . . 2* . 3", (1, 2), (1, 4)) fails CannotRetime.would_move_pin(3)
  expect retime("1 2* . . 3", (5, 6), (2, 6)) fails CannotRetime.would_move_pin(1)
}

test "nothing is pushed off the end of the longest sheet" {
  expect retime("1 2", (1, 1), (1, 1440)) fails CannotRetime.crowded(1, 1440, 1439)
}

type Small = Int where 0 <= it <= 12

// Each drawing has a number of its own.
fn track_from(cells: [Written]) -> Track {
  var notation = ""
  for i, cell in cells.first_items(30) { notation.add("{cell.numbered(i + 1)} ") }
  track_of(notation)
}

test "retiming a span to itself changes nothing" (
  cells: List<Written>,
  start: Small,
  extra: Small,
) {
  span = Span { start, end: start + 1 + extra }
  expect retimed(track_from(cells), Retime { from: span, to: span }) == track_from(cells)
}

test "nothing moves beyond the nearest pin on either side" (
  cells: List<Written>,
  starts: (Small, Small),
  extras: (Small, Small),
) {
  before = track_from(cells)
  from = Span { start: starts.0, end: starts.0 + 1 + extras.0 }
  to = Span { start: starts.1, end: starts.1 + 1 + extras.1 }
  after = retimed(before, Retime { from, to }) catch _ { return }
  for i, was in before.exposures {
    is_sheltered = before.pins().any(pin => {
      was.frame < pin.frame < from.start or from.end <= pin.frame < was.frame
    })

    if is_sheltered { expect after.exposures[i] == was }
  }
}

// Where a drawing would go if frames could be split. The span's ends and its pins are the knots of
// a piece of elastic, and what's below the span is pulled along as far as the next pin.
fn exact_place(track: Track, request: Retime, frame: Int) -> F64 {
  (from, to) = (request.from, request.to)
  pins = track.pins().map(pin => Int(pin.frame))
  if frame < from.start or pins.any(pin => from.end <= pin <= frame) { return F64(frame) }
  if frame >= from.end { return F64(frame - from.end + to.end) }
  var knots: List<(Int, Int)> = [(from.start, to.start)]
  for pin in pins {
    if from.start <= pin < from.end { knots.push((pin, pin)) }
  }

  knots.push((from.end, to.end))
  below = knots.count(knot => knot.0 <= frame)
  ((old_top, new_top), (old_bottom, new_bottom)) = (knots[below - 1], knots[below])
  F64(new_top) + F64((frame - old_top) * (new_bottom - new_top)) / F64(old_bottom - old_top)
}

test "each drawing goes to the frame nearest its exact place, unless it's pushed" (
  cells: List<Written>,
  start: Small,
  extra: Small,
  reach: (Small, Small),
) {
  before = track_from(List.filled(6, Written.blank) + cells)
  from = Span { start: 6 + start, end: 7 + start + extra }
  to = Span.between(from.start - reach.0 / 2 + 2, from.end + reach.1 - 4) else return
  after = retimed(before, Retime { from, to }) catch _ { return }
  taken = after.exposures.map(exposure => Int(exposure.frame))
  for i, was in before.exposures {
    (now, exact) = (taken[i], exact_place(before, Retime { from, to }, was.frame))
    if F64(now) > exact + 0.5 { expect taken.has(now - 1) }
    if F64(now) < exact - 0.5 {
      expect taken.has(now + 1) or now + 1 == to.start or now + 1 == to.end
    }
  }
}
