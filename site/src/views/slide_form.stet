// The form that slides the dialogue, and says what would come of that before it's applied.
import ../rules/rehearsal { Outcome, rehearse }
import ../rules/shot { Layer, LayerId, Shot }
import ../state/commands
import ../state/project
import ./form_parts { FormDialog, NumberField, Problem }

table Direction | label: Str | sign: i32 {
  earlier       | "Earlier"  | -1
  later         | "Later"    | 1
}

pub view SlideForm() {
  var frames: Int? = 1
  var direction = Direction.later
  var ticked = Set<LayerId>()

  live distance = distance_of(@frames, @direction)
  live outcome = outcome_of(project.shot, @distance, @ticked)

  fn accept() {
    :done(slid) = @outcome else return
    _ = project.change_and_announce_growth(shot => shot = slid)
    commands.close_dialog()
  }

  <FormDialog
    title="Slide the dialogue"
    accept="Apply"
    can_accept={@outcome is :done(_)}
    on.accept={accept()}
  >
    <NumberField label="Frames to slide" number={edit @frames} autofocus/>
    <div class="segmented" role="group" aria-label="Direction">
      for choice in Direction.all {
        <button type="button" aria-pressed={@direction == choice} on.click={@direction = choice}>
          {choice.label}
        </button>
      }
    </div>
    <fieldset>
      <legend>"Layers that go with it"</legend>
      for layer in project.shot.layers { <LayerChoice layer={layer} ticked={edit @ticked}/> }
    </fieldset>
    match @outcome {
      :done(shot) => if shot.length > project.shot.length {
        <p class="muted" role="status">"The shot will grow to {shot.length} frames."</p>
      }
      :refused(reason) => <Problem reason={reason}/>
    }
  </FormDialog>
}

view LayerChoice(layer: Layer, edit ticked: Set<LayerId>) {
  <label>
    <input
      type="checkbox"
      checked={layer.has_pin() or @ticked.has(layer.id)}
      disabled={layer.has_pin()}
      on.change={if checked { @ticked.add(layer.id) } else { @ticked.swap_remove(layer.id) }}
    />
    if layer.has_pin() { "{layer.name}, which has a pin" } else { {layer.name} }
  </label>
}

fn distance_of(frames: Int?, direction: Direction) -> i32? {
  count = try i32.of(try frames)
  if count >= 1 { count * direction.sign } else { none }
}

fn outcome_of(shot: Shot, distance: i32?, ticked: Set<LayerId>) -> Outcome {
  chosen = distance else return :refused("Give a number of frames, and choose earlier or later.")
  rehearse(shot, it => it.slide(chosen, ticked))
}
