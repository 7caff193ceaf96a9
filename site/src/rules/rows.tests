import ./notation { Written, greeting, shot_of, tracks }
import ./rehearsal { rehearse }
import ./shot { Shot }

// It has "hi" on frame 7, and "there" on frame 10.
fn recorded_greeting() -> Shot {
  var shot = greeting()
  shot.set_syllable(9, "there") catch _ { panic("a syllable can always be written") }
  shot.load_recording("a", "line.wav", 12)
  shot
}

test "added frames hold the picture above them, and all that's below moves down" {
  var shot = greeting()
  shot.add_frames(2, 3)
  expect tracks(shot) == ["1 . . . . . . 2 . 3* . 4", "5 . 6 . . . . 7 . x", ""]
  expect shot.length == 15 and shot.dialogue.keys() == [9] and shot.dialogue.get(9) == "hi"
}

test "frames that are added after the last move nothing" {
  var shot = greeting()
  shot.add_frames(11, 2)
  expect shot.length == 14 and tracks(shot) == tracks(greeting()) and shot.dialogue.keys() == [6]
}

test "frames can be added up to the longest shot, and no further" {
  var shot = greeting()
  expect shot.add_frames(2, each(1429, 1441, Int.max_value())) fails Refusal.past_longest_shot
  expect shot == greeting()
  shot.add_frames(2, 1428)
  expect shot.length == 1440
}

test "the recording moves down with the whole line, and stays if the frames go in after it" {
  (after, start, syllables) = each((0, 3, [9, 12]), (5, 3, [9, 12]), (9, 0, [6, 9]))
  var shot = recorded_greeting()
  shot.add_frames(after, 3)
  expect shot.recording?.start == start and shot.dialogue.keys().map(it => Int(it)) == syllables
}

test "frames can be added inside a line only if it has no recording" {
  after = each(6, 8)
  var shot = recorded_greeting()
  expect shot.add_frames(after, 1) fails Refusal.would_split_recording(6, 9)
  expect shot == recorded_greeting()
  shot.remove_recording()
  shot.add_frames(after, 1)
  expect shot.dialogue.keys() == [6, 10]
}

// Frames count from 1 here, as they do in the form.
fn numbered(first: Int, last: Int) -> Span { Span { start: first - 1, end: last } }

test "a cut closes up, and writes a number again if its hold began in the gap" {
  (first, last, mouth, body, syllable) = each(
    (2, 3, "1 . 2 . 3* . 4", "5 6 7 . x", 5),
    (3, 4, "1 . 2 . 3* . 4", "5 . 7 . x", 5),
    (1, 1, "1 . . 2 . 3* . 4", "5 6 . 7 . x", 6),
    (9, 12, "1 . . . 2 . 3*", "5 . 6 . 7 . x", 7),
  )

  var shot = greeting()
  shot.cut_frames(numbered(first, last))
  expect tracks(shot) == [mouth, body, ""] and shot.length == 11 - (last - first)
  expect shot.dialogue.size == 1 and shot.dialogue.get(syllable - 1) == "hi"
}

test "a cut writes an X where nothing was showing, and no number that's showing already" {
  var shot = shot_of(8, ["1 . 2 . 1", "3 . . x . . . 4"])
  expect shot.cut_frames(numbered(1, 8)) fails Refusal.no_frames_left
  shot.cut_frames(numbered(3, 5))
  expect tracks(shot) == ["1", "3 . x . 4", ""] and shot.length == 5
}

test "a pinned frame can't be cut, and an unpinned syllable goes with its frame" {
  var shot = greeting()
  expect shot.cut_frames(numbered(6, 8)) fails Refusal.pinned("Mouth", 6)
  expect shot == greeting()
  shot.set_pin(0, 6, false)
  shot.cut_frames(numbered(6, 8))
  expect tracks(shot) == ["1 . . . 2 4", "5 . 6 . 7 x", ""] and shot.dialogue.is_empty()
}

test "the recording follows the syllables that a cut keeps, unless they're on both sides" {
  var shot = recorded_greeting()
  expect shot.cut_frames(numbered(8, 9)) fails Refusal.would_split_recording(6, 9)
  expect shot == recorded_greeting()
  shot.set_pin(0, 6, false)
  (first, last, start) = each((1, 6, -6), (7, 9, -3), (8, 10, 0), (7, 10, 0), (11, 12, 0))
  shot.cut_frames(numbered(first, last))
  expect shot.recording?.start == start
}

test "a recording that a hand-edited file puts as far off as it can be is moved no further" {
  var shot = recorded_greeting()
  shot.line_up(1_000_000_000_000_000)
  expect shot.add_frames(0, 1) fails Refusal.recording_too_far
  shot.line_up(-1_000_000_000_000_000)
  expect shot.cut_frames(numbered(1, 1)) fails Refusal.recording_too_far
}

// With only two drawings, a cut often joins a number to itself.
type Number = Int where 1 <= it <= 2

// A row of a sheet that's on paper. It has a syllable if it's spoken or pinned.
data Row { cell: Written, number: Number = 1, is_spoken: Bool = false }

fn Row.has_syllable(self) -> Bool { @is_spoken or @cell == :pinned }

fn shot_from(paper: [Row], recording_start: Int?) -> Shot {
  var shot = shot_of(paper.size, ["", paper.map(row => row.cell.numbered(row.number)).join(" ")])
  shot.set_made(1, 2, true)
  shot.add_stroke(1, 1, [(5, 6)])
  for frame, row in paper {
    if row.is_spoken { shot.set_syllable(frame, "ba") }
  }

  if recording_start is some(start) {
    shot.load_recording("a", "line.wav", 1)
    shot.line_up(start)
  }

  shot
}

fn shown_on(paper: [Row], frame: Size) -> Number? {
  row = try paper[..frame + 1].last_where(it => it.cell != :blank)
  if row.cell == :cross { none } else { row.number }
}

// Cuts the paper with scissors. Returns none if that isn't allowed.
fn cut_on_paper(paper: [Row], span: Span, has_recording: Bool) -> Shot? {
  (above, below) = (paper[..span.start], paper[span.end..])
  var joined = above + below
  moves_speech = below.any(row => row.has_syllable())
  if joined.is_empty() or paper[span.start..span.end].any(row => row.cell == :pinned) {
    return none
  }

  if has_recording and moves_speech and above.any(row => row.has_syllable()) { return none }
  if not below.is_empty() and shown_on(joined, span.start) != shown_on(paper, span.end) {
    edit closing = joined[span.start]
    match shown_on(paper, span.end) {
      some(number) => (closing.cell, closing.number) = (:drawing, number)
      none => closing.cell = :cross
    }
  }

  start = if moves_speech { joined.size - paper.size } else { 0 }
  shot_from(joined, if has_recording { some(start) } else { none })
}

test "every cut matches one that's made on paper" (paper: [Row; 7], has_recording: Bool) {
  for last in 1..=7 {
    for first in 1..=last {
      shot = shot_from(paper, if has_recording { some(0) } else { none })
      expected = cut_on_paper(paper, numbered(first, last), has_recording)
      match rehearse(shot, it => it.cut_frames(numbered(first, last))) {
        :done(after) => expect expected == after
        :refused(_) => expect expected is none
      }
    }
  }
}

test "added frames match blank rows on paper, and cutting them gives the shot back" (
  paper: [Row; 7],
  has_recording: Bool,
) {
  count = each(1, 3)
  before = shot_from(paper, if has_recording { some(0) } else { none })
  for after in 0..7 {
    var shot = copy before
    (above, below) = (paper[..after + 1], paper[after + 1..])
    moves_speech = below.any(row => row.has_syllable())
    if has_recording and moves_speech and above.any(row => row.has_syllable()) {
      expect shot.add_frames(after, count) fails
    } else {
      shot.add_frames(after, count)
      start = if moves_speech { count } else { 0 }
      longer = above + List.filled(count, Row { cell: :blank }) + below
      expect shot == shot_from(longer, if has_recording { some(start) } else { none })
      shot.cut_frames(numbered(after + 2, after + 1 + count))
    }

    expect shot == before
  }
}
