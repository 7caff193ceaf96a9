// Typing an entry at the selection's place, and stepping on to the next.
import unicode
import extra/data_table/cells { Cell, Move }
import ../rules/entry
import ../rules/frames { FrameCount }
import ./focus
import ./other_tabs
import ./playback
import ./project
import ./selection

// A cell that has only been opened isn't typed in. One that's given the text that it had is.
pub data Draft { cell: Cell, text: Text, was: Text, is_typed: Bool }

pub var draft: Draft? = none

// How far the cursor goes after a drawing is typed. Most animation is "on twos".
pub var step: FrameCount = 2

task drop_stale_draft {
  restart on other_tabs.changes

  if @draft.take() is not none { other_tabs.warn() }
}

pub fn set_step(frames: FrameCount) { @step = frames }

// The cell starts with the key that was typed, or else with what it has.
pub fn begin(typed: Str?) {
  cell = selection.place
  was = entry.texts_of(project.shot, cell.column).get(cell.line) else ""
  selection.collapse()
  playback.stop()
  focus.show_cursor()
  @draft = Draft { cell, text: typed else was, was, is_typed: typed is not none }
}

pub fn set_text(text: Str) {
  if edit @draft is some(open) { (open.text, open.is_typed) = (text, true) }
}

pub fn cancel() { @draft = none }

// Returns false if what was typed is refused.
pub fn finish() -> Bool {
  done = @draft.take() else return false
  done.text == done.was or write(done.cell, done.text)
}

// A place past the last frame waits until something is entered there.
pub fn finish_and_step() {
  cell = @draft?.cell else return
  if finish() and cell.line < project.shot.length { step_down(cell, step_in(cell)) }
}

// A move stops at the sheet's edge, where the next entry would replace this one. So after an entry,
// a move down goes on past the last frame, and one out of the last column takes Enter's step.
pub fn finish_and_move(move: Move) {
  done = copy @draft else return
  if not finish() { return }
  is_entry = done.is_typed and not unicode.trim(done.text).is_empty()
  if is_entry and move == :down {
    step_down(done.cell, 1)
  } else if is_entry and move == :forward and done.cell.column == project.shot.layers.size {
    step_down(done.cell, step_in(done.cell))
  } else {
    selection.move(move)
  }
}

pub fn cross() {
  cell = copy selection.place
  if write(cell, "x") { step_down(cell, step_in(cell)) }
}

fn write(cell: Cell, text: Text) -> Bool {
  project.change_and_announce_growth(
    shot => entry.type_in(edit shot, cell.column, cell.line, text, step_in(cell)),
    place: cell,
  )
}

fn step_down(from: Cell, frames: FrameCount) {
  selection.set_place(Cell { ..from, line: from.line + frames }, step: frames)
  selection.reveal_cursor()
}

fn step_in(cell: Cell) -> FrameCount {
  if cell.column == 0 { 1 } else { @step }
}
