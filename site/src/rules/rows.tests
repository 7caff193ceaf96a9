import ./notation { shot_of, tracks }
import ./shot { Shot }

fn greeting() -> Shot {
  var shot = shot_of(12, ["1 . . . 2 . 3* . 4", "5 . 6 . 7 . x"])
  shot.set_syllable(6, "hi") catch _ { panic("a syllable can always be written") }
  shot
}

// It has "hi" on frame 7, and "there" on frame 10.
fn recorded_greeting() -> Shot {
  var shot = greeting()
  shot.set_syllable(9, "there") catch _ { panic("a syllable can always be written") }
  shot.load_recording("a", "line.wav", 12)
  shot
}

test "added frames hold the picture above them, and all that's below moves down" {
  var shot = greeting()
  shot.add_frames(2, 3)
  expect tracks(shot) == ["1 . . . . . . 2 . 3* . 4", "5 . 6 . . . . 7 . x", ""]
  expect shot.length == 15 and shot.dialogue.keys() == [9] and shot.dialogue.get(9) == "hi"
}

test "frames that are added after the last move nothing" {
  var shot = greeting()
  shot.add_frames(11, 2)
  expect shot.length == 14 and tracks(shot) == tracks(greeting()) and shot.dialogue.keys() == [6]
}

test "frames can be added up to the longest shot, and no further" {
  var shot = greeting()
  expect shot.add_frames(2, each(1429, 1441, Int.max_value())) fails Refusal.past_longest_shot
  expect shot == greeting()
  shot.add_frames(2, 1428)
  expect shot.length == 1440
}

test "the recording moves down with the whole line, and stays if the frames go in after it" {
  (after, start, syllables) = each((0, 3, [9, 12]), (5, 3, [9, 12]), (9, 0, [6, 9]))
  var shot = recorded_greeting()
  shot.add_frames(after, 3)
  expect shot.recording?.start == start and shot.dialogue.keys().map(it => Int(it)) == syllables
}

test "frames can be added inside a line only if it has no recording" {
  after = each(6, 8)
  var shot = recorded_greeting()
  expect shot.add_frames(after, 1) fails Refusal.would_split_recording(6, 9)
  expect shot == recorded_greeting()
  shot.remove_recording()
  shot.add_frames(after, 1)
  expect shot.dialogue.keys() == [6, 10]
}
