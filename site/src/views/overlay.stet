// What lies over the sheet's rows. Only the rows in view are drawn, so whatever has to outlast a
// scroll is here and not in a row.
import extra/data_table/cells { Block }
import ../state/selection

// The sheet's loop and its style sheet have this number too.
const row_height = 24

pub view Overlay() {
  <div class="overlay">
    <Area class="selection" block={selection.block}/>
    <Area id="cursor" block={Block.between(selection.cursor, selection.cursor)}/>
  </div>
}

view Area(block: Block, children: view(), ...div) {
  <div
    style.grid-column-start={block.left + 2}
    style.grid-column-end={block.right + 3}
    style.top="{block.top * row_height}px"
    style.height="{(block.bottom - block.top + 1) * row_height}px"
    ...
  >
    children()
  </div>
}
