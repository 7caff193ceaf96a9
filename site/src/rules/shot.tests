import ./notation { shot_of, stretch, tracks }

test "only the chosen layers are retimed" {
  var shot = shot_of(12, ["1 2 3", "4 5* 6", "7 8 9"])
  shot.retime(0, 1, stretch(3, 6))
  expect tracks(shot) == ["1 2 . . 3", "4 5* . . 6", "7 8 9"]
  expect shot.length == 12
}

test "a pin holds nothing on a layer that isn't retimed with it" {
  var shot = shot_of(20, ["1 . . . 2* . . . 3", "4 . 5 . 6 . 7 . 8"])
  expect shot.retime(1, 1, stretch(8, 12))
  expect tracks(shot) == ["1 . . . 2* . . . 3", "4 . . 5 . . 6 . . 7 . . 8", ""]
}

test "each layer is retimed alone if there's no room to keep them in step" {
  var shot = shot_of(12, ["1 . 2 . 3 . 4", ". 5 . 6 . 7 . 8"])
  expect not shot.retime(0, 1, stretch(8, 4))
  expect tracks(shot) == ["1 2 3 4", "5 6 7 8", ""]
}

test "if one layer can't be retimed, none is" {
  var shot = shot_of(12, ["1 . . 2", "4 5 6 7"])
  expect shot.retime(0, 1, stretch(4, 3)) fails Refusal.cannot_retime("Body", :crowded(4, 0, 2))
  expect tracks(shot) == ["1 . . 2", "4 5 6 7", ""]
}

test "the shot grows to hold what's stretched or pushed past its end" {
  var shot = shot_of(4, ["1 2 3 4"])
  shot.retime(0, 0, stretch(4, 8))
  expect shot.length == 8
  shot.retime(0, 0, stretch(2, 6))
  expect (shot.length, tracks(shot)[0]) == (12, "1 . . . . . 2 . 3 . 4")
}

test "only a drawing that closes its layer, below the range, gets more than one frame" {
  (closing, length) = each(("3", 18), ("x", 13), ("3 x", 14), ("x 3", 18), (". . . . . 3", 18))
  var shot = shot_of(12, ["1 . 2 . . . {closing}", ". . . . . 4", ". . . . . . . . 5"])
  shot.retime(0, 1, stretch(6, 12))
  expect shot.length == length
}

test "the shot grows for whichever closing pose needs most" {
  var shot = shot_of(12, ["1 . 2", "3 . . . . . . . 4", "5 . . . . . . . . . x"])
  shot.retime(0, 2, stretch(2, 12))
  expect shot.length == 22
}

test "a closing pose gets what's left of the longest shot, and isn't refused for want of more" {
  end = each(1433, 1434, 1435, 1439)
  var shot = shot_of(12, ["1 . 2"])
  shot.retime(0, 0, stretch(2, end))
  expect shot.length == if end == 1433 { 1439 } else { 1440 }
  expect shot.layers[0].track.exposures[1].frame == end
}

test "a retime keeps the ticks and the sketches" {
  var shot = shot_of(4, ["1 2", "3 4"])
  shot.set_made(0, 2, true)
  shot.add_stroke(1, 3, [(5, 6)])
  shot.retime(0, 1, stretch(2, 4))
  expect shot.layers[0].made == Set.of([2])
  expect shot.layers[1].sketches.get(3)?.value == some([[(5, 6)]])
}

test "a squeeze doesn't shorten the shot" {
  var shot = shot_of(8, ["1 . 2 . 3 . 4"])
  shot.retime(0, 0, stretch(8, 4))
  expect (shot.length, tracks(shot)[0]) == (8, "1 2 3 4")
}

test "a cycle and a typed drawing keep the layer's ticks and sketches" {
  var shot = shot_of(4, ["1 2"])
  shot.set_made(0, 2, true)
  shot.add_stroke(0, 1, [(5, 6)])
  shot.fill(0, shot.whole(), Cycle { drawings: [3, 4], pattern: :repeat, hold: 1 })
  shot.write(0, Span.single(0), [Exposure { frame: 0, drawing: 7 }])
  expect tracks(shot) == ["7 4 3 4", "", ""]
  expect shot.layers[0].made == Set.of([2]) and shot.layers[0].sketches.keys() == [1]
}

test "a pin needs both a syllable and a drawing" {
  var shot = shot_of(12, ["1"])
  expect shot.set_pin(0, 3, true) fails Refusal.no_syllable(3)
  shot.set_syllable(3, "ba")
  expect shot.set_pin(1, 3, true) fails Refusal.no_drawing("Body", 3)
  shot.set_pin(0, 3, true)
  expect tracks(shot)[0] == "1 . . 1*"
}

test "a syllable stays for as long as something is pinned to it" {
  var shot = shot_of(12, ["", "1 2*"])
  expect shot.set_syllable(1, none) fails Refusal.pinned("Body", 1)
  shot.set_pin(1, 1, false)
  shot.set_syllable(1, none)
  expect shot.dialogue.is_empty()
}

test "a shot can be cut short, but not through a pin" {
  var shot = shot_of(12, ["1 . . 2 . 3", "1 . 2*"])
  shot.set_syllable(3, "ba")
  expect shot.set_length(2) fails Refusal.pinned("Body", 2)
  shot.set_length(3)
  expect tracks(shot) == ["1", "1 . 2*", ""] and shot.dialogue.keys() == [2]
}

test "a saved shot is refused if a pin has lost its syllable" {
  shot = shot_of(12, ["1 2*"])
  saved = json.encode(shot)
  expect json.try_decode<Shot>(saved) == shot
  expect json.try_decode<Shot>(saved.replace(`[1,"la"]`, `[2,"la"]`)) is none
}

test "a saved shot is refused if a pin has no drawing, or a syllable is past its end" {
  saved = json.encode(shot_of(12, ["1 2*"]))
  expect json.try_decode<Shot>(saved.replace(`"drawing":1`, `"drawing":null`)) is not none
  expect json.try_decode<Shot>(saved.replace(`"drawing":2`, `"drawing":null`)) is none
  expect json.try_decode<Shot>(saved.replace(`[1,"la"]`, `[1,"la"],[11,"ba"]`)) is not none
  expect json.try_decode<Shot>(saved.replace(`[1,"la"]`, `[1,"la"],[12,"ba"]`)) is none
}

test "loading a recording grows the shot to hold it, and lining it up moves nothing else" {
  var shot = shot_of(12, ["1 2*"])
  shot.load_recording("a", "beeps.wav", 48)
  expect shot.length == 48 and shot.recording?.start == 0
  shot.line_up(4)
  expect shot.length == 48 and tracks(shot)[0] == "1 2*" and shot.dialogue.keys() == [1]
  shot.remove_recording()
  expect shot.length == 48 and shot.recording is none
}

test "a replacement starts where the old recording did, and the shot holds what it can of it" {
  (start, frames, length) = each((4, 48, 52), (-12, 48, 36), (-99, 48, 12), (0, 2880, 1440))
  var shot = shot_of(12, [])
  shot.load_recording("a", "first.wav", 1)
  shot.line_up(start)
  shot.load_recording("b", "second.wav", frames)
  expect shot.recording == Recording { id: "b", name: "second.wav", start }
    and shot.length == length
}

test "the frame rate can't change while there's both a recording and a syllable" {
  var shot = shot_of(12, [])
  shot.load_recording("a", "beeps.wav", 48)
  shot.set_frame_rate(12)
  shot.set_syllable(3, "ba")
  expect shot.set_frame_rate(25) fails Refusal.rate_is_locked
  shot.set_frame_rate(12)
  shot.remove_recording()
  shot.set_frame_rate(25)
  expect shot.frame_rate == 25
}

test "a shot that was saved before there were recordings has none" {
  older = `{"title":"Old","frame_rate":12,"length":4,"dialogue":[[1,"la"]],"layers":[{"id":0,"name":"Mouth"}]}`
  shot = json.decode<Shot>(older)
  expect shot.recording is none and shot.frame_rate == 12
}
