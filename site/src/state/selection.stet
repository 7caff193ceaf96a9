// The cell cursor, and the block that's selected from its anchor to it. A cell's line is its frame.
// Column 0 is the dialogue, and the layers follow it.
//
// The *place* is where the next entry goes. That's the cursor's cell, unless typing or Undo has put
// it past the last frame. Then the cursor waits on that frame, and any move gives the place up.
import extra/data_table/cells { Block, Cell, Move }
import ../rules/frames { FrameCount, Span }
import ./project

var anchor = Cell { line: 0, column: 1 }
var head = Cell { line: 0, column: 1 }
var is_dragging = false

// This is some while the head may be past the last frame. If the shot gets shorter, the place comes
// back with its end, by this many frames at a time.
var stride: FrameCount? = none

// Undo or another tab can shrink the shot, so these are fitted to it whenever they're read.
live last_cell = Cell { line: project.shot.length - 1, column: project.shot.layers.size }
pub live cursor = fitted(@head, @last_cell)
pub live block = Block.between(fitted(@anchor, @last_cell), @cursor)
pub live span = Span { start: @block.top, end: @block.bottom + 1 }

pub live place = if @stride is some(stride) and @head.line > @last_cell.line {
  Cell { ..@cursor, line: project.shot.length + (@head.line - project.shot.length) % stride }
} else {
  @cursor
}

pub live is_place_past_end = @place.line > @last_cell.line

// The position of the cursor's layer, which is none in the dialogue.
pub live layer: Size? = Size.of(@cursor.column - 1)

// The positions of the first and last layers in the block.
pub live layers: (Size, Size)? = if @block.right == 0 {
  none
} else {
  (max(@block.left, 1) - 1, @block.right - 1)
}

fn fitted(cell: Cell, last: Cell) -> Cell {
  Cell { line: min(cell.line, last.line), column: min(cell.column, last.column) }
}

pub fn go_to(cell: Cell, extend: Bool = false) {
  (@head, @stride) = (cell, none)
  if not extend { @anchor = cell }
}

// Unlike `go_to`, this can go past the last frame. The stride is then the step that led there, or
// if none did, the distance from that frame.
pub fn set_place(cell: Cell, step: FrameCount? = none) {
  go_to(cell)
  if cell.line <= @last_cell.line { return }
  @stride = if step is none { FrameCount.of(cell.line - @last_cell.line) } else { step }
}

// Drops the rest of the selection, and leaves the place where it is.
pub fn collapse() { (@head, @anchor) = (@place, @place) }

pub fn go_to_frame(frame: Size) {
  go_to(Cell { ..@cursor, line: frame })
  reveal_cursor()
}

pub fn go_to_top() {
  go_to(Cell { line: 0, column: 1 })
  reveal_cursor()
}

pub fn move(step: Move, extend: Bool = false) {
  go_to(@cursor.after(step, @last_cell, project.shot.frame_rate), extend: extend)
  reveal_cursor()
}

pub fn select(frames: Span, left: Size, right: Size) {
  go_to(Cell { line: frames.start, column: left })
  @anchor = Cell { line: frames.end - 1, column: right }
}

pub fn reveal_cursor() { Window.scroll_into_view("cursor") }

// A frame's number stands for that frame on every layer, so a press there has no column.
pub fn press(frame: Size, column: Size?, extend: Bool) {
  if not extend {
    @anchor = Cell { line: frame, column: column else @last_cell.column }
  }

  go_to(Cell { line: frame, column: column else 1 }, extend: true)
}

pub action follow_drag() {
  restart if running

  @is_dragging = true
  await Window.wait_for(["pointerup", "pointercancel", "blur"])
  @is_dragging = false
}

pub fn drag_to(frame: Size, column: Size?) {
  if not @is_dragging { return }
  go_to(Cell { line: frame, column: column else @cursor.column }, extend: true)
  reveal_cursor()
}
