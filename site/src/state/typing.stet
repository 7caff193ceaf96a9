// Typing into the cell under the cursor.
import extra/data_table/cells { Cell }
import ../rules/entry
import ../rules/frames { FrameCount }
import ./project
import ./selection

pub data Draft { cell: Cell, text: Text, was: Text }

pub var draft: Draft? = none

// How far the cursor goes after a drawing is typed. Most animation is "on twos".
pub var step: FrameCount = 2

task drop_stale_draft {
  restart on project.outside_changes

  @draft = none
}

pub fn set_step(frames: FrameCount) { @step = frames }

// The cell starts with the key that was typed, or else with what it has.
pub fn begin(typed: Str?) {
  cell = selection.cursor
  was = entry.texts_of(project.shot, cell.column)[cell.line]
  selection.go_to_frame(cell.line)
  @draft = Draft { cell, text: typed else was, was }
}

pub fn set_text(text: Str) {
  if edit @draft is some(open) { open.text = text }
}

pub fn cancel() { @draft = none }

// Returns false if what was typed is refused.
pub fn finish() -> Bool {
  done = @draft.take() else return false
  done.text == done.was or write(done.cell, done.text)
}

pub fn write(cell: Cell, text: Text) -> Bool {
  project.change(shot => entry.enter(edit shot, cell.column, cell.line, [text]))
}

pub fn step_down() {
  distance = if selection.layer is none { 1 } else { @step }
  selection.go_to_frame(min(selection.cursor.line + distance, project.shot.length - 1))
}
