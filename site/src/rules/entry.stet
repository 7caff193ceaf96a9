// The sheet as text, a cell at a time. Column 0 is the dialogue, and the layers follow it.
import unicode
import ./frames { Frame, Span }
import ./marks
import ./shot { Name, Refusal, Shot }
import ./track { Exposure }

pub fn texts_of(shot: Shot, column: Size) -> List<Text> {
  if column == 0 {
    return List.filled_by(shot.length, frame => shot.dialogue.get(frame) else "")
  }

  marks.marks_of(shot.layers[column - 1].track, shot.length).map(mark => mark.text())
}

// A hold that comes in from above is written out, so that the block makes sense by itself.
pub fn rows_of(shot: Shot, left: Size, right: Size, span: Span) -> List<List<Text>> {
  var rows = List.filled(span.length(), List<Text>())
  for column in left..=right {
    for i, text in texts_of(shot, column)[span.start..span.end] { rows[i].push(text) }
    if column > 0 and shot.layers[column - 1].track.drawing_at(span.start) is some(drawing) {
      rows[0][column - left] = "{drawing}"
    }
  }

  rows
}

// The shot grows if the rows run past its end.
pub fn paste(edit shot: Shot, left: Size, start: Frame, rows: [List<Text>]) {
  width = rows.map(row => row.size).max() else return
  span = Span.between(start, start + rows.size) else fail Refusal.does_not_fit
  if left + width > shot.layers.size + 1 { fail Refusal.does_not_fit }
  shot.set_length(max(shot.length, span.end))
  for i in 0..width {
    enter(edit shot, left + i, start, rows.map(row => row.get(i) else ""))
  }
}

// Writes texts down a column, from a frame on. A blank one rubs its cell out.
pub fn enter(edit shot: Shot, column: Size, start: Frame, texts: [Text]) {
  require column <= shot.layers.size and 1 <= texts.size <= shot.length - start

  words = texts.map(text => Text(unicode.trim(text)))
  if column == 0 {
    for offset, word in words { shot.set_syllable(start + offset, syllable_from(word)) }
  } else {
    shot.write(column - 1, Span { start, end: start + words.size }, exposures_from(words, start))
  }
}

pub fn clear(edit shot: Shot, left: Size, right: Size, span: Span) {
  blanks = List.filled(span.length(), Text(""))
  for column in left..=right { enter(edit shot, column, span.start, blanks) }
}

fn syllable_from(word: Str) -> Name? {
  if word.is_empty() { return none }
  Name.of(word) else fail Refusal.too_much_text
}

fn exposures_from(words: [Text], start: Frame) -> List<Exposure> {
  var exposures = List<Exposure>()
  for offset, word in words {
    if word.is_empty() { continue }
    drawing = track.parse_drawing(word)
    if drawing is none and word is not "x" | "X" | "×" { fail Refusal.not_a_drawing(word) }
    exposures.push(Exposure { frame: start + offset, drawing })
  }

  exposures
}
