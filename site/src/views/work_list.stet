// The distinct drawings that the shot calls for, to be ticked off as they're made.
import extra/data_table/cells { Cell }
import ../rules/shot { Layer }
import ../rules/sketch { Sketch }
import ../rules/work { Item }
import ../state/focus
import ../state/playback
import ../state/project
import ../state/selection

pub view WorkList() {
  var shows_made = false

  live items = project.shot.layers.map(layer => work.items_of(layer, project.shot.length))
  live total = @items.sum(of_layer => Int(of_layer.size))
  live to_make = @items.sum(of_layer => work.count_to_make(of_layer))
  live made = @total - @to_make

  <section class="work-list" aria-label="Work list" tabindex="-1">
    <header>
      <h2>"Work list"</h2>
      <progress aria-label="Drawings made" max={max(@total, 1)} value={@made}></progress>
      <div class="segmented" role="group" aria-label="Which drawings">
        <button class="small" aria-pressed={not @shows_made} on.click={@shows_made = false}>
          "{@to_make} to make"
        </button>
        <button class="small" aria-pressed={@shows_made} on.click={@shows_made = true}>
          "{@made} made"
        </button>
      </div>
    </header>
    <div class="groups">
      for index, layer in project.shot.layers {
        listed = @items[index].filter(item => item.is_made == @shows_made)
        if not listed.is_empty() { <Group index={index} layer={layer} items={listed}/> }
      }
      if @total == 0 {
        <p class="empty">"Type drawing numbers on the sheet, and each will be listed here once."</p>
      } else if @shows_made and @made == 0 {
        <p class="empty">"Tick a drawing when you've made it, and it moves here."</p>
      } else if not @shows_made and @to_make == 0 {
        <p class="empty">"Every drawing is made. That's a wrap!"</p>
      }
    </div>
  </section>
}

view Group(index: Size, layer: Layer, items: [Item]) {
  live showing = layer.track.drawing_at(playback.frame)

  <div class="group ink-{layer.id}">
    <h3>{layer.name}</h3>
    <ul aria-label="{layer.name} drawings">
      for item in items {
        <Tile index={index} layer={layer} item={item} is_showing={@showing == item.drawing}/>
      }
    </ul>
  </div>
}

view Tile(index: Size, layer: Layer, item: Item, is_showing: Bool) {
  fn find() {
    selection.go_to(Cell { line: item.first_frame, column: index + 1 })
    selection.reveal_cursor()
    focus.give_to_sheet()
  }

  fn set_made(is_made: Bool) {
    project.change(shot => shot.set_made(index, item.drawing, is_made))
  }

  name = "{layer.name} {item.drawing}"

  <li class="tile" class.showing={is_showing}>
    <button
      class="plain"
      aria-label="Find {name}"
      data-tip="Used {item.uses.with_noun("time", "times")}, from frame {item.first_frame + 1}"
      on.click={find()}
    >
      if layer.sketches.get(item.drawing) is some(strokes) { <Thumbnail strokes={strokes}/> }
      <b>"{item.drawing} "</b>
      <small>{item.frames.with_noun("frame", "frames")}</small>
    </button>
    <input
      type="checkbox"
      aria-label="{name} is made"
      checked={item.is_made}
      on.change={set_made(checked)}
    />
  </li>
}

view Thumbnail(strokes: Sketch) {
  <svg class="thumbnail" viewBox={sketch.view_box_of(strokes.value)} aria-hidden="true">
    <path d={sketch.path_of(strokes.value)}/>
  </svg>
}
