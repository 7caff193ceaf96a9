// What lies over the sheet's rows. Only the rows in view are drawn, so whatever has to outlast a
// scroll is here and not in a row.
import extra/data_table/cells { Block }
import ../state/selection
import ../state/typing { Draft }

// The sheet's loop and its style sheet have this number too.
const row_height = 24

pub view Overlay() {
  <div class="overlay">
    <Area class="selection" block={selection.block}/>
    <Area id="cursor" block={Block.between(selection.cursor, selection.cursor)}/>
    if typing.draft is some(draft) { <Editor key={draft.cell} draft={draft}/> }
  </div>
}

view Editor(draft: Draft) {
  is_dialogue = draft.cell.column == 0

  <Area block={Block.between(draft.cell, draft.cell)}>
    <input
      id="editor"
      aria-label={if is_dialogue { "Syllable" } else { "Drawing number" }}
      inputmode={if is_dialogue { "text" } else { "numeric" }}
      enterkeyhint="enter"
      autocomplete="off"
      autofocus
      value={draft.text}
      on.input={typing.set_text(value)}
      on.blur={_ = typing.finish()}
      on.keydown={press_in_editor(event)}
    />
  </Area>
}

fn press_in_editor(event: KeyEvent) {
  match event.key {
    "Enter" => if typing.finish() { typing.step_down() }
    "ArrowDown" => if typing.finish() { selection.move(:down) }
    "ArrowUp" => if typing.finish() { selection.move(:up) }
    "Tab" => if typing.finish() {
      selection.move(if event.shift { :back } else { :forward })
    }
    "Escape" => typing.cancel()
    else => return
  }

  event.prevent_default()
  event.stop_propagation()
  Window.focus("sheet")
}

view Area(block: Block, children: view(), ...div) {
  <div
    style.grid-column-start={block.left + 2}
    style.grid-column-end={block.right + 3}
    style.top="{block.top * row_height}px"
    style.height="{(block.bottom - block.top + 1) * row_height}px"
    ...
  >
    children()
  </div>
}
