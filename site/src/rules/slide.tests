import json
import ../example/example
import ./notation { Written, greeting, notation_from, shot_of, stretch, tracks }
import ./recording { Start }
import ./rehearsal { rehearse }
import ./shot { LayerId, Shot }

const body: Set<LayerId> = Set.of([1])

fn refusal_of(shot: Shot, distance: i32) -> Text {
  match rehearse(shot, it => it.slide(distance, Set())) {
    :refused(reason) => reason
    :done(_) => ""
  }
}

test "the dialogue takes the pinned layers with it, and any that are ticked" {
  (ticked, expected) = each((Set<LayerId>(), "5 . 6 . 7"), (body, "5 . . . . . 6 . 7"))
  var shot = greeting(body: "5 . 6 . 7")
  shot.slide(4, ticked)
  expect tracks(shot) == ["1 . . . . . . . 2 . 3* . 4", expected, ""]
  expect shot.dialogue.keys() == [10] and shot.length == 16
}

test "a slide earlier doesn't shorten the shot" {
  var shot = greeting(body: "5 . 6 . 7")
  shot.slide(-3, Set())
  expect tracks(shot) == ["1 2 . 3* . 4", "5 . 6 . 7", ""]
  expect shot.dialogue.keys() == [3] and shot.length == 12
}

test "a slide can reach the last frame of the longest shot" {
  var shot = greeting()
  shot.slide(1431, Set())
  expect shot.layers[0].track.exposures[3].frame == 1439 and shot.length == 1440
}

test "a refusal names the obstacle" {
  expect refusal_of(greeting(), -4)
    == "Mouth's 2 on frame 5 would land on its 1, which stays on frame 1."
  expect refusal_of(greeting(), -5) == "Mouth's 2 on frame 5 would go above frame 1."
  expect refusal_of(greeting(), 1432) == "Mouth's 4 on frame 9 would go past frame 1440."
  expect refusal_of(greeting(), -7) == "The syllable “hi” would go above frame 1."
  expect refusal_of(greeting(), i32.max_value()) == "The syllable “hi” would go past frame 1440."
  expect refusal_of(shot_of(4, ["x . 2*"]), -2).ends_with("on its X, which stays on frame 1.")
}

test "a pinned pose leaves frame 1 with its syllable, and keeps its closing frames" {
  var shot = shot_of(4, ["1*"])
  shot.slide(3, Set())
  expect tracks(shot)[0] == ". . . 1*" and shot.length == 7
  shot.slide(-3, Set())
  expect tracks(shot)[0] == "1*"
}

test "a closing pose gets the same room from a slide as from a retime" {
  (closing, length) = each(("3", 17), (". . . 3", 17), ("x", 13))
  var slid = shot_of(12, ["1 . 2* . . . . {closing}"])
  var retimed = shot_of(12, ["1 . 2 . . . . {closing}"])
  slid.slide(5, Set())
  retimed.retime(0, 0, stretch(2, 7))
  expect slid.length == length and retimed.length == length
}

test "the recording goes with the dialogue, and the shot doesn't grow for it" {
  var shot = example.hello_frog()
  shot.load_recording("a", "long.wav", 72)
  shot.slide(1, Set())
  expect shot.recording?.start == 1 and shot.length == 73
  var bare = shot_of(4, [])
  bare.load_recording("a", "short.wav", 4)
  bare.slide(5000, Set())
  expect bare.recording?.start == 5000 and bare.length == 4
}

type Distance = i32 where -9 <= it <= 9

// Slides a column as one would on paper, a word at a time. Returns none if that can't be done.
fn slid_on_paper(column: [Written], distance: Int) -> List<Written>? {
  var paper = List.filled(30, Written.blank)
  for frame, cell in column {
    if cell == :blank { continue }
    to = if frame == 0 and cell != :pinned { 0 } else { frame + distance }
    if to < 0 or paper[to] != :blank { return none }
    paper[to] = cell
  }

  while paper.last() == :blank { _ = paper.pop() }
  paper
}

test "a slide matches one that's made on paper" (column: [Written; 8], distance: Distance) {
  var shot = shot_of(8, ["", notation_from(column)])
  expected = slid_on_paper(column, distance) else {
    expect shot.slide(distance, body) fails
    return
  }

  shot.slide(distance, body)
  expect tracks(shot)[1] == notation_from(expected)
  had = 8 - (column.find_last_where(cell => cell != :blank) else 0)
  closing_frames = if expected.last() == :cross { 1 } else { min(had, 6) }
  expect shot.length == max(8, expected.size - 1 + closing_frames)
}

test "however far off the recording starts, a slide is refused or gives a shot that opens again" (
  start: Start,
  distance: i32,
) {
  var shot = shot_of(4, ["1"])
  shot.load_recording("a", "line.wav", 4)
  shot.line_up(each(start, -1_000_000_000_000_000, 1_000_000_000_000_000))
  match rehearse(shot, it => it.slide(distance, Set())) {
    :done(slid) => expect json.try_decode<Shot>(json.encode(slid)) == slid
    :refused(reason) => expect reason.starts_with("The recording is too far")
  }
}
