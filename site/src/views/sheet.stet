// The exposure sheet, with a row for each frame, and a column for the dialogue and each layer.
import icons { Icon }
import ../rules/marks { Mark }
import ../rules/shot { Layer, Shot }
import ../state/project

pub view Sheet() {
  live shot = project.shot
  live columns = @shot.layers.map(layer => marks.marks_of(layer.track, @shot.length))

  <div
    id="sheet"
    role="grid"
    aria-label="Exposure sheet"
    aria-rowcount={@shot.length + 1}
    style.--layers={@shot.layers.size}
  >
    <Headings layers={@shot.layers}/>
    <div class="frames" role="rowgroup">
      for frame in 0..@shot.length row_height 24 {
        <Row shot={@shot} columns={@columns} frame={frame}/>
      }
    </div>
  </div>
}

view Headings(layers: [Layer]) {
  <div class="line headings" role="row">
    <div role="columnheader">"Frame"</div>
    <div role="columnheader">"Dialogue"</div>
    for layer in layers {
      <div role="columnheader" class="layer-heading ink-{layer.id}"><span>{layer.name}</span></div>
    }
  </div>
}

view Row(shot: Shot, columns: [List<Mark>], frame: Int) {
  number = frame + 1
  ends_second = number % shot.frame_rate == 0

  <div class="line" class.ends-second={ends_second} role="row" data-frame={number}>
    <div class="frame-number" role="rowheader">
      if ends_second { <small>"{number / shot.frame_rate}s "</small> }
      "{number}"
    </div>
    <div class="syllable" role="gridcell">
      if shot.dialogue.get(frame) is some(syllable) { <span>{syllable}</span> }
    </div>
    for index, layer in shot.layers {
      <MarkCell layer={layer} mark={columns.get(index)?.get(frame) else :blank}/>
    }
  </div>
}

view MarkCell(layer: Layer, mark: Mark) {
  <div
    class="mark ink-{layer.id}"
    class.exposed={mark is :number(_, _)}
    class.pinned={mark is :number(_, true)}
    class.held={mark is :hold}
    role="gridcell"
  >
    match mark {
      :number(drawing, is_pinned) => {
        <b>"{drawing}"</b>
        if is_pinned {
          <Icon name={icons.pin}/> <span class="sr-only">" pinned"</span>
        }
      }
      :cross => "×"
      :hold | :blank => {}
    }
  </div>
}
