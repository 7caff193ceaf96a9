// What lies over the sheet's rows. Only the rows in view are drawn, so whatever has to outlast a
// scroll is here and not in a row.
import page
import extra/data_table/cells { Block, Cell }
import extra/panes/divider { Divider }
import ../rules/frames { max_frames }
import ../state/focus
import ../state/keys
import ../state/playback
import ../state/project
import ../state/retiming { Edge }
import ../state/selection
import ../state/typing { Draft }

// The sheet's loop and its style sheet have this number too.
const row_height = 24

pub view Overlay() {
  <div class="overlay">
    <Area id="cursor" block={Block.between(selection.cursor, selection.cursor)}/>
    <Selection/>
    if selection.is_place_past_end { <PlacePastEnd cell={selection.place}/> }
    if playback.is_playing {
      <div id="playhead" style.top="{playback.frame * row_height}px"></div>
    }
    if typing.draft is some(draft) { <Editor key={draft.cell} draft={draft}/> }
  </div>
}

view Selection() {
  live span = retiming.dragged?.to else selection.span
  live block = Block { ..selection.block, top: @span.start, bottom: @span.end - 1 }

  <Area class="selection" class.refused={retiming.outcome is some(:refused(_))} block={@block}>
    <div id="range-start"></div>
    <div id="range-end"></div>
    if selection.layers is not none and selection.span.length() > 1 {
      <Handle edge={:start} label="Start of the range" frame={@span.start + 1}/>
      <Handle edge={:end} label="End of the range" frame={@span.end}/>
    }
  </Area>
}

view Handle(edge: Edge, label: Str, frame: Int) {
  var top_at_grab = 0.0
  var pixels_moved = 0

  fn grab() {
    (@top_at_grab, @pixels_moved) = (top_of_rows(), 0)
    retiming.grab()
  }

  // No distance at all is how Escape is reported. If it was the pointer that came back, its own
  // event follows, and puts the edge under it again.
  fn move(pixels: Int) {
    @pixels_moved = pixels
    if pixels == 0 { retiming.drag(edge, 0) } else { follow() }
  }

  // The sheet may have been scrolled during the drag.
  fn follow() {
    rows = (F64(@pixels_moved) + @top_at_grab - top_of_rows()) / F64(row_height)
    retiming.drag(edge, rows.round().to_int_clamped(-max_frames, max_frames))
  }

  <Divider
    class="handle at-{edge.name}"
    label={label}
    size={frame}
    least={1}
    most={max_frames}
    is_stacked={true}
    step={row_height}
    on.grab={grab()}
    on.move={move(value)}
    on.pointermove={follow()}
    on.release={retiming.release()}
    on.pointerup={focus.give_to_sheet()}
    on.keydown={if event.key is "ArrowUp" | "ArrowDown" { retiming.reveal_edge(edge) }}
  />
}

fn top_of_rows() -> F64 { page.rect(".frames")?.y else 0.0 }

// A finger taps this to bring up the keyboard, as it would the cursor's cell.
view PlacePastEnd(cell: Cell) {
  <Area block={drawn_at(cell)}>
    <button id="next-entry" tabindex="-1" on.click={typing.begin(none)}>
      if cell.line < max_frames { "Next: frame {cell.line + 1}" } else { "No room" }
    </button>
  </Area>
}

// A cell that's past the last frame is drawn just under the sheet.
fn drawn_at(cell: Cell) -> Block {
  shown = Cell { ..cell, line: min(cell.line, project.shot.length) }
  Block.between(shown, shown)
}

view Editor(draft: Draft) {
  is_dialogue = draft.cell.column == 0

  <Area block={drawn_at(draft.cell)}>
    <input
      id="editor"
      aria-label={if is_dialogue { "Syllable" } else { "Drawing number" }}
      inputmode={if is_dialogue { "text" } else { "numeric" }}
      enterkeyhint="enter"
      autocomplete="off"
      autofocus
      value={draft.text}
      on.input={typing.set_text(value)}
      on.blur={_ = typing.finish()}
      on.keydown={keys.press_in_open_cell(event)}
    />
  </Area>
}

view Area(block: Block, children: view(), ...div) {
  <div
    style.grid-column-start={block.left + 2}
    style.grid-column-end={block.right + 3}
    style.top="{block.top * row_height}px"
    style.height="{(block.bottom - block.top + 1) * row_height}px"
    ...
  >
    children()
  </div>
}
