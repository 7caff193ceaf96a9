// The form that fills a range with a cycle.
import ../rules/cycle { Cycle, Pattern }
import ../rules/frames { FrameCount, Span, max_frames }
import ../rules/rehearsal { Outcome, rehearse }
import ../rules/rounds
import ../rules/shot { Shot }
import ../rules/track { Exposure, max_drawing }
import ../state/commands
import ../state/project
import ../state/selection
import ../state/typing
import ./form_parts { FormDialog, NumberField, Problem, Strip }

// With more frames than this, the strip's numbers couldn't be read.
const longest_strip = 48

pub view CycleForm(index: Size) {
  var first: Int? = selection.span.start + 1
  var last: Int? = suggested_end()
  var drawings = suggested_drawings(index)
  var hold: Int? = rounds.even_spacing(numbered_cells(index)) else typing.step
  var pattern = Pattern.repeat

  live span = Span.typed(@first, @last, project.shot.length)
  live chosen = cycle_from(@drawings, @pattern, @hold)
  live outcome = outcome_of(project.shot, index, @span, @chosen)

  fn fill() {
    (:done(filled), some(frames)) = (@outcome, @span) else return
    project.change(shot => shot = filled)
    selection.select(frames, index + 1, index + 1)
    selection.reveal_cursor()
    commands.close_dialog()
  }

  layer = project.shot.layers.get(index) else return

  <FormDialog
    title="Fill {layer.name} with a cycle"
    accept="Fill"
    can_accept={@outcome is :done(_)}
    on.accept={fill()}
  >
    <label>"Drawings" <input autofocus autocomplete="off" value={edit @drawings}/></label>
    <div class="segmented" role="group" aria-label="Pattern">
      for choice in Pattern.all {
        <button type="button" aria-pressed={@pattern == choice} on.click={@pattern = choice}>
          {choice.label}
        </button>
      }
    </div>
    <div class="row">
      <NumberField label="From frame" number={edit @first}/>
      <NumberField label="To frame" number={edit @last}/>
      <NumberField label="Frames each" number={edit @hold}/>
    </div>
    match @outcome {
      :done(shot) => if @span is some(span) {
        window = Span { ..span, end: min(span.end, span.start + longest_strip) }
        <Strip shot={shot} index={index} window={window} aria-label="The cycle"/>
      }
      :refused(reason) => <Problem reason={reason}/>
    }
  </FormDialog>
}

// With just one cell selected, the cycle runs to the next pin, or to the end of the shot.
fn suggested_end() -> Int {
  if selection.span.length() > 1 { return selection.span.end }
  (index, _) = selection.layers else return project.shot.length
  pins = project.shot.layers[index].track.pins()
  pins.first_where(pin => pin.frame > selection.span.start)?.frame else project.shot.length
}

// The selected cells that have a number written in them, which leaves out holds and crosses.
fn numbered_cells(index: Size) -> List<Exposure> {
  project.shot.layers[index].track.within(selection.span).filter(cell => cell.drawing is not none)
}

fn suggested_drawings(index: Size) -> Text {
  numbers = numbered_cells(index).filter_map(cell => cell.drawing)
  round = rounds.shortest_round(numbers)
  if round.size < 2 { "1-4" } else { round.map(number => "{number}").join(" ") }
}

fn cycle_from(drawings: Str, pattern: Pattern, hold: Int?) -> Cycle? {
  Cycle { drawings: try cycle.parse_drawings(drawings), pattern, hold: try FrameCount.of(try hold) }
}

fn outcome_of(shot: Shot, index: Size, span: Span?, chosen: Cycle?) -> Outcome {
  frames = span else return :refused("Give a first and a last frame, from 1 to {shot.length}.")
  plan = chosen else return :refused(
    "List drawings from 1 to {max_drawing}, as in “1-4” or “1 3 5”, and give each 1 to {max_frames} frames."
  )
  rehearse(shot, it => it.fill(index, frames, plan))
}
