import ./frames { FrameCount }
import ./notation { shot_of, stretch, tracks }

test "rounding doesn't build up over a streak" {
  var shot = shot_of(12, ["1 2 3 4"]), previous: Streak? = none
  for end in 4..12 {
    previous = carry_on(edit shot, 0, 0, stretch(end, end + 1), previous)
  }

  expect tracks(shot)[0] == "1 . . 2 . . 3 . . 4"
}

test "a streak gives back the frames that it added to the shot, and no others" {
  var shot = shot_of(6, ["1 . 2"])
  stretched = carry_on(edit shot, 0, 0, stretch(4, 10), none)
  expect shot.length == 10
  _ = carry_on(edit shot, 0, 0, stretch(10, 2), stretched)
  expect (shot.length, tracks(shot)[0]) == (6, "1 2")
}

test "a closing pose keeps up to six frames, and pulling the range back gives them up" {
  (closing, length, grown) = each(("3", 12, 18), ("3", 8, 14), ("3", 24, 24), ("x", 12, 13))
  original = shot_of(length, ["1 . 2 . . . {closing}"])
  var shot = copy original
  stretched = carry_on(edit shot, 0, 0, stretch(6, 12), none)
  expect (shot.length, tracks(shot)[0]) == (grown, "1 . . . 2 . . . . . . . {closing}")
  _ = carry_on(edit shot, 0, 0, stretch(12, 6), stretched)
  expect shot == original
}

test "a closing pose keeps what it had when the streak began" {
  var shot = shot_of(8, ["1 . 2 . . . 3"])
  squeezed = carry_on(edit shot, 0, 0, stretch(6, 2), none)
  _ = carry_on(edit shot, 0, 0, stretch(2, 12), squeezed)
  expect shot.length == 14
}

test "pulling a range back restores the shot, however it was squeezed on the way" {
  original = shot_of(10, ["1 . . 2 . 3 . . . 4*", "5 . . . . 6 . 7"])
  var shot = copy original, previous: Streak? = none, end: FrameCount = 6
  for next in [3, 8, 4, 6] {
    previous = carry_on(edit shot, 0, 1, stretch(end, next), previous)
    end = next
  }

  expect shot == original
}

test "layers come back into step when a streak makes room again" {
  var shot = shot_of(12, ["1 . 2 . 3 . 4", ". 5 . 6 . 7 . 8"])
  squeezed = carry_on(edit shot, 0, 1, stretch(8, 4), none)
  stretched = carry_on(edit shot, 0, 1, stretch(4, 16), squeezed)
  expect not squeezed.is_in_step and stretched.is_in_step
  expect tracks(shot)[..2] == ["1 . . . 2 . . . 3 . . . 4", ". . 5 . . . 6 . . . 7 . . . 8"]
}

test "a retime of other layers starts afresh" {
  (first, last) = each((0, 0), (1, 1), (1, 2), (0, 2))
  var shot = shot_of(12, ["1 2 3", "4 5 6", "7 8 9"])
  previous = carry_on(edit shot, 0, 1, stretch(2, 4), none)
  var afresh = copy shot
  afresh.retime(first, last, stretch(4, 8))
  _ = carry_on(edit shot, first, last, stretch(4, 8), previous)
  expect shot == afresh
}

test "a retime of another range starts afresh" {
  var shot = shot_of(12, ["1 2 3"])
  previous = carry_on(edit shot, 0, 0, stretch(2, 4), none)
  _ = carry_on(edit shot, 0, 0, stretch(2, 3), previous)
  expect tracks(shot)[0] == "1 . . 2 . 3"
}

test "a tick between two retimes is kept" {
  var shot = shot_of(12, ["1 2"])
  previous = carry_on(edit shot, 0, 0, stretch(2, 4), none)
  shot.set_made(0, 1, true)
  _ = carry_on(edit shot, 0, 0, stretch(4, 6), previous)
  expect tracks(shot)[0] == "1 . . 2" and shot.layers[0].made.has(1)
}
