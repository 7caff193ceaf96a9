// The sheet as text, a cell at a time. Column 0 is the dialogue, and the layers follow it.
import unicode
import ./frames { Frame, FrameCount, Span, max_frames }
import ./marks
import ./shot { Name, Refusal, Shot, has_same_artwork, has_same_pins, has_same_settings }
import ./track { Exposure }

pub fn texts_of(shot: Shot, column: Size) -> List<Text> {
  if column == 0 {
    return List.filled_by(shot.length, frame => shot.dialogue.get(frame) else "")
  }

  marks.marks_of(shot.layers[column - 1].track, shot.length).map(mark => mark.text())
}

// The first row says what each layer shows there, even if that's a hold from above or nothing at
// all. A blank cell would take on the drawing that's above the place where it's pasted.
pub fn rows_of(shot: Shot, left: Size, right: Size, span: Span) -> List<List<Text>> {
  var rows = List.filled(span.length(), List<Text>())
  for column in left..=right {
    for i, text in texts_of(shot, column)[span.start..span.end] { rows[i].push(text) }
    if column > 0 {
      shown = shot.layers[column - 1].track.drawing_at(span.start)
      rows[0][column - left] = shown.map(drawing => "{drawing}") else "x"
    }
  }

  rows
}

// The cell has what the word says, and nothing if that's empty.
pub spec fn has_word(shot: Shot, column: Size, frame: Frame, word: Str) -> Bool {
  if column == 0 { return (shot.dialogue.get(frame) else "") == word }
  column <= shot.layers.size and every exposure: Exposure {
    exposure.frame != frame
      or shot.layers[column - 1].track.exposures.has(exposure) == is_written_as(exposure, word)
  }
}

pub spec fn is_written_as(exposure: Exposure, word: Str) -> Bool {
  not word.is_empty() and not exposure.is_pinned and exposure.drawing == track.parse_drawing(word)
}

// A pin locks its own cell, and stops its syllable from being rubbed out.
pub spec fn is_locked(shot: Shot, column: Size, frame: Frame, word: Str) -> Bool {
  any i, layer in shot.layers {
    layer.track.is_pinned_at(frame) and (column == i + 1 or (column == 0 and word.is_empty()))
  }
}

pub spec fn is_readable(column: Size, word: Str) -> Bool {
  if column == 0 { return word.size <= 120 }
  word is "" | "x" | "X" | "×" or track.parse_drawing(word) is not none
}

pub spec fn is_refused(shot: Shot, column: Size, frame: Frame, word: Str) -> Bool {
  is_locked(shot, column, frame, word) or not is_readable(column, word)
}

// Apart from the shot's length, all that can differ is unpinned cells in the span, from the column
// `left` up to `right`, which is left out.
pub spec fn differs_only_in(
  before: Shot,
  after: Shot,
  left: Int,
  right: Int,
  start: Int,
  end: Int,
) -> Bool {
  has_same_pins(before.layers, after.layers)
    and has_same_artwork(before.layers, after.layers)
    and has_same_settings(before, after)
    and (every frame: Frame {
      (left <= 0 < right and start <= frame < end)
        or after.dialogue.get(frame) == before.dialogue.get(frame)
    })
    and every i in 0..before.layers.size {
      every exposure: Exposure {
        (left <= i + 1 < right and start <= exposure.frame < end)
          or after.layers[i].track.exposures.has(exposure)
            == before.layers[i].track.exposures.has(exposure)
      }
    }
}

// An export marks a pinned drawing with a star, as in 2*. This gives the number from such a cell.
pub fn pinned_number(column: Size, text: Str) -> Str? {
  claim if column == 0 { result is none }
  claim if result is some(number) { track.parse_drawing(number) is not none }

  number = try unicode.trim(text).strip_suffix("*")
  if column > 0 and track.parse_drawing(number) is not none { number } else { none }
}

// A row that's shorter than the others ends in blanks, and a drawing leaves its pin behind.
pub spec fn word_in(row: [Text], left: Size, index: Size) -> Str {
  text = row.get(index) else ""
  unicode.trim(pinned_number(left + index, text) else text)
}

pub fn has_pins(left: Size, rows: [List<Text>]) -> Bool {
  for row in rows {
    for i, text in row {
      if pinned_number(left + i, text) is not none { return true }
    }
  }

  false
}

// The shot grows if the rows run past its end.
pub fn paste(edit shot: Shot, left: Size, start: Frame, rows: [List<Text>]) {
  spec columns = rows.map(row => row.size).max() else 0
  spec fits = start + rows.size <= max_frames and left + columns <= old shot.layers.size + 1
  claim never panics
  claim differs_only_in(old shot, shot, left, left + columns, start, start + rows.size)
  claim fails
    == (not rows.is_empty()
      and (not fits or any i in 0..columns {
        any offset, row in rows {
          is_refused(old shot, left + i, start + offset, word_in(row, left, i))
        }
      }))

  claim if succeeds and not rows.is_empty() {
    shot.length == max(old shot.length, start + rows.size) and every i in 0..columns {
      every offset, row in rows {
        has_word(shot, left + i, start + offset, word_in(row, left, i))
      }
    }
  }

  width = rows.map(row => row.size).max() else return
  span = Span.between(start, start + rows.size) else fail Refusal.does_not_fit
  if left + width > shot.layers.size + 1 { fail Refusal.does_not_fit }
  shot.set_length(max(shot.length, span.end))
  for i in 0..width {
    invariant differs_only_in(old shot, shot, left, left + i, start, start + rows.size)
    invariant shot.length == max(old shot.length, span.end)
    invariant every done in 0..i {
      every offset, row in rows {
        has_word(shot, left + done, start + offset, word_in(row, left, done))
          and not is_refused(old shot, left + done, start + offset, word_in(row, left, done))
      }
    }

    proof same_locks(old shot, shot, left + i)
    enter(edit shot, left + i, start, rows.map(row => {
      text = row.get(i) else ""
      Text(pinned_number(left + i, text) else text)
    }))
  }
}

// Types into one cell. If that's past the last frame, the shot grows to the end of the entry's
// step.
pub fn type_in(edit shot: Shot, column: Size, frame: Size, text: Text, step: FrameCount) {
  require column <= shot.layers.size
  spec word = unicode.trim(text)
  spec needs_frames = frame >= old shot.length and not word.is_empty()
  claim never panics
  claim differs_only_in(old shot, shot, column, column + 1, frame, frame + 1)
  claim fails
    == if frame < max_frames { is_refused(old shot, column, frame, word) } else { needs_frames }

  claim if succeeds and frame < max_frames { has_word(shot, column, frame, word) }
  claim if succeeds {
    shot.length == if needs_frames { min(frame + step, max_frames) } else { old shot.length }
  }

  if frame >= shot.length {
    if unicode.trim(text).is_empty() { return }
    if frame >= max_frames { fail Refusal.past_longest_shot }
    shot.set_length(min(frame + step, max_frames))
  }

  enter(edit shot, column, frame, [text])
}

// Writes texts down a column, from a frame on. A blank one rubs its cell out.
pub fn enter(edit shot: Shot, column: Size, start: Frame, texts: [Text]) {
  require column <= shot.layers.size and 1 <= texts.size <= shot.length - start
  claim never panics
  claim differs_only_in(old shot, shot, column, column + 1, start, start + texts.size)
  claim shot.length == old shot.length
  claim fails == any offset, text in texts {
    is_refused(old shot, column, start + offset, unicode.trim(text))
  }

  claim if succeeds {
    every offset, text in texts { has_word(shot, column, start + offset, unicode.trim(text)) }
  }

  words = texts.map(text => Text(unicode.trim(text)))
  if column == 0 {
    for offset, word in words { shot.set_syllable(start + offset, syllable_from(word)) }
  } else {
    shot.write(column - 1, Span { start, end: start + words.size }, exposures_from(words, start))
  }
}

pub fn clear(edit shot: Shot, left: Size, right: Size, span: Span) {
  require left <= right <= shot.layers.size and span.end <= shot.length
  claim never panics
  claim differs_only_in(old shot, shot, left, right + 1, span.start, span.end)
  claim shot.length == old shot.length
  claim fails == any column in left..=right {
    any frame in span.start..span.end { is_locked(old shot, column, frame, "") }
  }

  claim if succeeds {
    every column in left..=right {
      every frame in span.start..span.end { has_word(shot, column, frame, "") }
    }
  }

  blanks = List.filled(span.length(), Text(""))
  for column in left..right + 1 {
    invariant differs_only_in(old shot, shot, left, column, span.start, span.end)
      and shot.length == old shot.length
    invariant every done in left..column {
      every frame in span.start..span.end {
        has_word(shot, done, frame, "") and not is_locked(old shot, done, frame, "")
      }
    }

    proof same_locks(old shot, shot, column)
    prove every offset, text in blanks {
      is_refused(shot, column, span.start + offset, unicode.trim(text))
        == is_locked(old shot, column, span.start + offset, "")
    }

    enter(edit shot, column, span.start, blanks)
  }
}

fn syllable_from(word: Str) -> Name? {
  if word.is_empty() { return none }
  Name.of(word) else fail Refusal.too_much_text
}

fn exposures_from(words: [Text], start: Frame) -> List<Exposure> {
  require start + words.size <= max_frames
  claim fails == any word in words { not is_readable(1, word) }
  claim if succeeds { track.is_in_order(result) }
  claim if succeeds {
    every exposure: Exposure {
      result.has(exposure)
        == (start <= exposure.frame < start + words.size
          and is_written_as(exposure, words[exposure.frame - start]))
    }
  }

  var exposures = List<Exposure>()
  for offset, word in words {
    if word.is_empty() { continue }
    drawing = track.parse_drawing(word)
    if drawing is none and word is not "x" | "X" | "×" { fail Refusal.not_a_drawing(word) }
    exposures.push(Exposure { frame: start + offset, drawing })
  }

  exposures
}

// Editing one column of a block leaves the next locked just where it was.
proof fn same_locks(before: Shot, after: Shot, column: Size) {
  require has_same_pins(before.layers, after.layers)
  claim every frame: Frame {
    every word: Text {
      is_locked(after, column, frame, word) == is_locked(before, column, frame, word)
    }
  }
}
