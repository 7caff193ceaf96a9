// The exposure sheet, with a row for each frame, and a column for the dialogue and each layer.
import icons { Icon }
import ../rules/frames { Frame, max_frames }
import ../rules/marks { Mark }
import ../rules/shot { Layer, Shot }
import ../rules/waveform
import ../state/project
import ../state/retiming
import ../state/selection
import ../state/soundtrack
import ../state/typing
import ./overlay { Overlay }

pub view Sheet() {
  live shot = retiming.shown_shot
  live columns = @shot.layers.map(layer => marks.marks_of(layer.track, @shot.length))

  // On a phone, the cursor may have been moved while the other tab was open.
  task show_cursor { selection.reveal_cursor() }

  <div
    id="sheet"
    class.has-sound={@shot.recording is not none}
    role="grid"
    aria-label="Exposure sheet"
    aria-rowcount={@shot.length + 1}
    aria-multiselectable="true"
    aria-activedescendant="cell-{selection.cursor.line}-{selection.cursor.column}"
    tabindex="0"
    autofocus
    style.--layers={@shot.layers.size}
  >
    <Headings layers={@shot.layers}/>
    <div
      class="frames"
      class.retiming={retiming.dragged is not none}
      style.--max-frames={max_frames}
      role="rowgroup"
    >
      for frame in 0..@shot.length row_height 24 {
        <Row shot={@shot} columns={@columns} frame={frame}/>
      }
      <Overlay/>
    </div>
  </div>
}

view Headings(layers: [Layer]) {
  fn select_column(column: Size) { selection.select(project.shot.whole(), column, column) }

  <div class="line headings" role="row">
    <div role="columnheader">"Frame"</div>
    <div role="columnheader" on.click={select_column(0)}>"Dialogue"</div>
    for index, layer in layers {
      <div
        role="columnheader"
        class="layer-heading ink-{layer.id}"
        on.click={select_column(index + 1)}
      >
        <span>{layer.name}</span>
      </div>
    }
  </div>
}

view Row(shot: Shot, columns: [List<Mark>], frame: Size) {
  number = frame + 1
  ends_second = number % shot.frame_rate == 0

  <div
    class="line"
    class.ends-second={ends_second}
    role="row"
    aria-rowindex={number + 1}
    data-frame={number}
  >
    <Square frame={frame} column={none} class="frame-number" role="rowheader">
      if ends_second { <small>"{number / shot.frame_rate}s "</small> }
      "{number}"
    </Square>
    <Square frame={frame} column={0} id="cell-{frame}-0" class="syllable" role="gridcell">
      if shot.recording is not none { <Wave frame={frame}/> }
      if shot.dialogue.get(frame) is some(syllable) { <span>{syllable}</span> }
    </Square>
    for index, layer in shot.layers {
      mark = columns.get(index)?.get(frame) else :blank
      <MarkSquare frame={frame} column={index + 1} layer={layer} mark={mark}/>
    }
  </div>
}

// The status bar says the level, for those who can't see this.
view Wave(frame: Frame) {
  live outline = waveform.outline_of(soundtrack.shape_at(frame))

  <svg
    class="wave"
    viewBox="-100 0 200 {waveform.slices}"
    preserveAspectRatio="none"
    aria-hidden="true"
  >
    <path d={@outline}/>
  </svg>
}

view MarkSquare(frame: Size, column: Size, layer: Layer, mark: Mark) {
  <Square
    frame={frame}
    column={column}
    id="cell-{frame}-{column}"
    class="mark ink-{layer.id}"
    class.exposed={mark is :number(_, _)}
    class.pinned={mark is :number(_, true)}
    class.held={mark is :hold}
    role="gridcell"
  >
    match mark {
      :number(drawing, is_pinned) => {
        <b>"{drawing}"</b>
        if is_pinned {
          <Icon name={icons.pin}/> <span class="sr-only">" pinned"</span>
        }
      }
      :cross => "×"
      :hold | :blank => {}
    }
  </Square>
}

// A mouse selects as soon as it's pressed. A finger may be about to scroll, so it has to tap.
view Square(frame: Size, column: Size?, children: view(), ...div) {
  // allow(a11y): The grid has the focus and hears the keys, on behalf of its cells.
  <div
    on.pointerdown={
      if event.touch or event.button != 0 { return }
      selection.press(frame, column, event.shift)
      selection.follow_drag()
    }
    on.dblclick={if column is not none { typing.begin(none) }}
    on.pointerenter={selection.drag_to(frame, column)}
    on.click={if event.touch { tap(frame, column) }}
    ...
  >
    children()
  </div>
}

// A second tap on a cell brings up the keyboard.
fn tap(frame: Size, column: Size?) {
  is_second = selection.place.line == frame and selection.place.column == column
  if is_second { typing.begin(none) } else { selection.press(frame, column, false) }
}
