// Copying and pasting blocks of cells, in the form that spreadsheets use.
import extra/data_table/clipboard_text
import widgets/toasts
import ../rules/entry
import ../rules/frames { Span }
import ./project
import ./selection

pub action copy_block() {
  restart if running

  rows = entry.rows_of(project.shot, selection.block.left, selection.block.right, selection.span)
  if await Clipboard.write(clipboard_text.write(rows)) {
    toasts.show("Copied {selection.span.label()}.", duration: 2s)
  } else {
    toasts.show("This browser wouldn't copy the cells.", kind: :error)
  }
}

pub fn paste(text: Str) {
  if text.is_empty() { return }
  rows = clipboard_text.read(text)
  width = rows.map(row => row.size).max() else return
  (left, top) = (selection.block.left, selection.block.top)
  if project.change(shot => entry.paste(edit shot, left, top, rows)) {
    selection.select(Span { start: top, end: top + rows.size }, left, left + width - 1)
    if entry.has_pins(left, rows) {
      toasts.show("The drawings were pasted, and the pins were left behind.")
    }
  }
}
