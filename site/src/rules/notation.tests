// Tests write a track as a word for each frame: a number, "." for a blank cell, and "x" for a
// cross. A star marks a pin, as in "1 . 2* . x".
import ./track { Drawing, Exposure, Track }

pub fn track_of(notation: Str) -> Track {
  var exposures = List<Exposure>()
  for frame, word in notation.words().list() {
    if word == "." { continue }
    number = (word.strip_suffix("*") else word).to_int()
    drawing = number.map(it => Drawing(it))
    exposures.push(Exposure { frame, drawing, is_pinned: word.ends_with("*") })
  }

  Track(exposures)
}

// The blank cells after the last exposure are left off.
pub fn notation_of(track: Track) -> Text {
  var words = List<Text>()
  for exposure in track.exposures {
    words.grow_to(exposure.frame, ".")
    number = exposure.drawing.map(it => "{it}") else "x"
    words.push(if exposure.is_pinned { "{number}*" } else { number })
  }

  words.join(" ")
}
