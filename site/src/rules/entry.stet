// The sheet as text, a cell at a time. Column 0 is the dialogue, and the layers follow it.
import unicode
import ./frames { Frame, Span }
import ./marks
import ./shot { Name, Refusal, Shot }
import ./track { Exposure }

pub fn texts_of(shot: Shot, column: Size) -> List<Text> {
  if column == 0 {
    return List.filled_by(shot.length, frame => shot.dialogue.get(frame) else "")
  }

  marks.marks_of(shot.layers[column - 1].track, shot.length).map(mark => mark.text())
}

// Writes texts down a column, from a frame on. A blank one rubs its cell out.
pub fn enter(edit shot: Shot, column: Size, start: Frame, texts: [Text]) {
  require column <= shot.layers.size and 1 <= texts.size <= shot.length - start

  words = texts.map(text => Text(unicode.trim(text)))
  if column == 0 {
    for offset, word in words { shot.set_syllable(start + offset, syllable_from(word)) }
  } else {
    shot.write(column - 1, Span { start, end: start + words.size }, exposures_from(words, start))
  }
}

pub fn clear(edit shot: Shot, left: Size, right: Size, span: Span) {
  blanks = List.filled(span.length(), Text(""))
  for column in left..=right { enter(edit shot, column, span.start, blanks) }
}

fn syllable_from(word: Str) -> Name? {
  if word.is_empty() { return none }
  Name.of(word) else fail Refusal.too_much_text
}

fn exposures_from(words: [Text], start: Frame) -> List<Exposure> {
  var exposures = List<Exposure>()
  for offset, word in words {
    if word.is_empty() { continue }
    drawing = track.parse_drawing(word)
    if drawing is none and word is not "x" | "X" | "×" { fail Refusal.not_a_drawing(word) }
    exposures.push(Exposure { frame: start + offset, drawing })
  }

  exposures
}
