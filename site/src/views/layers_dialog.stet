// Adding, naming, ordering and deleting layers. Each change is made at once.
import icons { Icon }
import unicode
import extra/sortable { Sortable }
import widgets/dialog
import widgets/toasts
import ../rules/shot { Layer, LayerId, Name, max_layers }
import ../state/commands
import ../state/other_tabs
import ../state/project

pub view LayersDialog() {
  <dialog.Dialog class="stack" aria-label="Layers" on.close={commands.close_dialog()}>
    <h2>"Layers"</h2>
    <p class="muted">"The top one is in front. Drag a handle to change the order."</p>
    <Sortable
      items={project.shot.layers}
      id={layer => layer.id}
      name={layer => layer.name}
      label="Layers, from front to back"
      by_handle_only
      on.move={project.change(shot => shot.move_layer(value.from.index, value.to.index))}
    >
      view row(layer) { <LayerRow layer={layer}/> }
    </Sortable>
    <footer class="row">
      <button
        disabled={project.shot.layers.size == max_layers}
        on.click={project.change(shot => shot.add_layer())}
      >
        <Icon name={icons.plus}/>"Add a layer"
      </button>
      <button class="primary end" on.click={commands.close_dialog()}>"Done"</button>
    </footer>
  </dialog.Dialog>
}

view LayerRow(layer: Layer) {
  <div class="layer-row ink-{layer.id}">
    <input
      aria-label="Name of {layer.name}"
      autocomplete="off"
      maxlength="24"
      value={Text(layer.name)}
      on.change={rename(layer.id, value)}
    />
    <button
      class="ghost icon"
      aria-label="Delete {layer.name}"
      disabled={project.shot.layers.size == 1}
      on.click={remove(layer.id)}
    >
      <Icon name={icons.trash}/>
    </button>
  </div>
}

fn index_of(id: LayerId) -> Size? { project.shot.layers.find_where(layer => layer.id == id) }

fn rename(id: LayerId, typed: Str) {
  index = index_of(id) else return
  name = Name.of(unicode.trim(typed)) else return toasts.show("A layer needs a name.", kind: :error)
  project.change(shot => shot.rename_layer(index, name))
}

action remove(id: LayerId) {
  skip if running

  layer = copy project.shot.layers[index_of(id) else return]
  if not layer.track.exposures.is_empty() or not layer.sketches.is_empty() {
    detail = "Its timing, pins and sketches go with it."
    if not await other_tabs.confirm(
      "Delete {layer.name}?",
      detail,
      "Delete",
      is_destructive: true,
    ) {
      return
    }
  }

  index = index_of(id) else return
  project.change(shot => shot.remove_layer(index))
}
