// Tests write a track as a word for each frame: a number, "." for a blank cell, and "x" for a
// cross. A star marks a pin, as in "1 . 2* . x".
import ./frames { FrameCount, Span }
import ./retime { Retime }
import ./shot { Shot }
import ./track { Drawing, Exposure, Track }

// What's in a cell that a test generates.
pub table Written | word: Str {
  blank           | "."
  cross           | "x"
  drawing         | "1"
  pinned          | "2*"
}

// The cell's word, with a drawing of the test's own choosing.
pub fn Written.numbered(self, number: Int) -> Text {
  match self {
    :blank | :cross => @word
    :drawing => "{number}"
    :pinned => "{number}*"
  }
}

pub fn notation_from(cells: [Written]) -> Text { cells.map(cell => cell.word).join(" ") }

pub fn track_of(notation: Str) -> Track {
  var exposures = List<Exposure>()
  for frame, word in notation.words().list() {
    if word == "." { continue }
    number = (word.strip_suffix("*") else word).to_int()
    drawing = number.map(it => Drawing(it))
    exposures.push(Exposure { frame, drawing, is_pinned: word.ends_with("*") })
  }

  Track(exposures)
}

// The blank cells after the last exposure are left off.
pub fn notation_of(track: Track) -> Text {
  var words = List<Text>()
  for exposure in track.exposures {
    words.grow_to(exposure.frame, ".")
    number = exposure.drawing.map(it => "{it}") else "x"
    words.push(if exposure.is_pinned { "{number}*" } else { number })
  }

  words.join(" ")
}

// The tracks are those of Mouth, Body and Background. Each pin gets the syllable "la".
pub fn shot_of(length: FrameCount, notations: [Str]) -> Shot {
  var shot = Shot("Test", length)
  for i, notation in notations {
    written = track_of(notation)
    unpinned = written.exposures.map(exposure => Exposure { ..exposure, is_pinned: false })
    shot.write(i, shot.whole(), unpinned) catch _ { panic("a new shot has no pins") }
    for pin in written.pins() {
      shot.set_syllable(pin.frame, "la") catch _ { panic("a syllable can always be written") }
      shot.set_pin(i, pin.frame, true) catch _ { panic("it has a syllable and a drawing") }
    }
  }

  shot
}

// Mouth's 3 is pinned to "hi", on frame 7.
pub fn greeting(body: Str = "5 . 6 . 7 . x") -> Shot {
  var shot = shot_of(12, ["1 . . . 2 . 3* . 4", body])
  shot.set_syllable(6, "hi") catch _ { panic("a syllable can always be written") }
  shot
}

pub fn tracks(shot: Shot) -> List<Text> { shot.layers.map(layer => notation_of(layer.track)) }

// A retime of the first frames of a shot.
pub fn stretch(from_end: FrameCount, to_end: FrameCount) -> Retime {
  Retime { from: Span { start: 0, end: from_end }, to: Span { start: 0, end: to_end } }
}
