import extra/data_table/clipboard_text
import ./notation { Written, shot_of, tracks }

test "a paste trims its cells, and rubs out where a row is short" {
  var shot = shot_of(4, ["9 9 9 9", "8 8 8 8"])
  paste(edit shot, 1, 1, [["\u{a0}007 ", "×"], ["X"]])
  expect tracks(shot) == ["9 7 x 9", "8 x . 8", ""]
}

test "a paste can respell a pin's syllable, but not rub it out" {
  var shot = shot_of(4, ["1 2*"])
  paste(edit shot, 0, 0, [["oo"], ["ah"]])
  expect texts_of(shot, 0) == ["oo", "ah", "", ""]
  expect paste(edit shot, 0, 1, [[" "]]) fails Refusal.pinned("Mouth", 1)
}

test "every pinned drawing that's exported pastes back unpinned, and a star in the dialogue stays" {
  rows = List.filled_by(999, i => List.filled(2, Text(" {i + 1}* ")))
  var shot = shot_of(4, [])
  paste(edit shot, 0, 0, rows)
  expect texts_of(shot, 0) == List.filled_by(999, i => "{i + 1}*")
  expect texts_of(shot, 1) == List.filled_by(999, i => "{i + 1}")
  expect shot.layers[0].track.pins().is_empty()
}

test "a star is only read after a drawing's number" {
  text = each("*", "x*", "0*", "1000*", "2**", "*2", "2 *")
  var shot = shot_of(4, [])
  expect paste(edit shot, 1, 0, [[text]]) fails Refusal.not_a_drawing(text)
}

test "a paste can reach the last frame and the last layer, and no further" {
  var shot = shot_of(4, [])
  expect paste(edit shot, 3, 1439, [["1"], ["2"]]) fails Refusal.does_not_fit
  expect paste(edit shot, 3, 0, [["1", "2"]]) fails Refusal.does_not_fit
  paste(edit shot, 3, 1438, [["1"], ["2"]])
  expect shot.length == 1440 and shot.layers[2].track.drawing_at(1439) == 2
}

test "a syllable can have 120 bytes" {
  var shot = shot_of(4, [])
  enter(edit shot, 0, 0, ["é".repeat(60)])
  expect enter(edit shot, 0, 0, ["é".repeat(60) + "!"]) fails Refusal.too_much_text
}

test "rubbing out stops at the block's edges, and can go right up to a pin" {
  var shot = shot_of(4, ["1* 2 3 4*", "5 6 7 8", "9 9* 9 9"])
  clear(edit shot, 1, 2, Span { start: 1, end: 3 })
  expect tracks(shot) == ["1* . . 4*", "5 . . 8", "9 9* 9 9"]
}

test "a pin on any frame of a block stops it from being rubbed out" {
  start = each(0, 1, 2)
  var shot = shot_of(5, ["1 2 3* 4 5"])
  expect clear(edit shot, 1, 1, Span { start, end: start + 3 }) fails Refusal.pinned("Mouth", 2)
}

test "a block that's copied to a blank shot shows and says the same on every frame" {
  var original = shot_of(7, [". 1 . x . 2* .", "3 . . 3* x . 4"])
  enter(edit original, 0, 0, ["=1", `"a"`, "b\tc"])
  for start in 0..7 {
    for end in start + 1..=7 {
      copied = clipboard_text.write(rows_of(original, 0, 3, Span { start, end }))
      var shot = shot_of(1, [])
      paste(edit shot, 0, 0, clipboard_text.read(copied))
      expect texts_of(shot, 0) == texts_of(original, 0)[start..end]
      for i, layer in shot.layers {
        for frame in start..end {
          expect layer.track.drawing_at(frame - start) == original.layers[i].track.drawing_at(frame)
        }
      }
    }
  }
}

type Few = Int where 0 <= it <= 5

// The cells are dealt out to the three layers in turn, and each drawing has a number of its own.
fn shot_from(cells: [Written], first_drawing: Int) -> Shot {
  var notations = List.filled(3, Text(""))
  for i, cell in cells.first_items(36) {
    notations[i % 3].add("{cell.numbered(first_drawing + i)} ")
  }

  shot_of(12, notations.map(notation => notation[..]))
}

test "a copied block shows the same pictures, whatever it's pasted over or under" (
  copied: List<Written>,
  covered: List<Written>,
  start: Few,
  extra: Few,
  top: Few,
) {
  (original, span) = (shot_from(copied, 1), Span { start, end: start + 1 + extra })

  // A pin would refuse the paste.
  var shot =
    shot_from(covered.map(cell => if cell == :pinned { Written.drawing } else { cell }), 100)
  paste(edit shot, 1, top, clipboard_text.read(clipboard_text.write(rows_of(original, 1, 3, span))))
  for i, layer in shot.layers {
    for offset in 0..span.length() {
      expect layer.track.drawing_at(top + offset)
        == original.layers[i].track.drawing_at(start + offset)
    }
  }
}
