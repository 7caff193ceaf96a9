// The form that retimes a range, and shows the result before it's applied.
import ../rules/frames { Span, max_frames }
import ../rules/rehearsal { Outcome }
import ../rules/retime { Retime }
import ../rules/shot { Shot }
import ../rules/wording
import ../state/commands
import ../state/project
import ../state/retiming
import ../state/selection
import ./form_parts { FormDialog, NumberField, Problem, Strip }

const percentages = [50, 75, 125, 150, 200]

pub view RetimeForm(first_layer: Size, last_layer: Size) {
  var old_first: Int? = selection.span.start + 1
  var old_last: Int? = selection.span.end
  var new_first: Int? = selection.span.start + 1
  var new_last: Int? = selection.span.end

  live from = Span.typed(@old_first, @old_last, project.shot.length)
  live to = Span.typed(@new_first, @new_last, max_frames)
  live request = request_for(@from, @to)

  live rehearsal = @request.map(request => retiming.rehearse(request))

  live outcome = if @rehearsal is some(rehearsal) {
    rehearsal.outcome
  } else if @from is none {
    Outcome.refused("Give the first and last frames to retime, from 1 to {project.shot.length}.")
  } else {
    Outcome.refused("Give the new first and last frames, from 1 to {max_frames}.")
  }

  fn scale(percent: Int) {
    span = @from else return
    @new_first = span.start + 1
    @new_last = span.start + (span.length() * percent + 50) / 100
  }

  fn accept() {
    asked = copy @request else return
    retiming.apply(asked)
    retiming.reveal_edge(if asked.to.end == asked.from.end { :start } else { :end })
    commands.close_dialog()
  }

  <FormDialog
    title="Retime a range"
    accept="Apply"
    can_accept={@outcome is :done(_)}
    on.accept={accept()}
  >
    <div class="row">
      <NumberField label="From frame" number={edit @old_first}/>
      <NumberField label="To frame" number={edit @old_last}/>
    </div>
    <div class="row">
      <NumberField label="New first frame" number={edit @new_first}/>
      <NumberField label="New last frame" number={edit @new_last} autofocus/>
    </div>
    <div class="row" role="group" aria-label="New length">
      <span class="muted">"Length"</span>
      for percent in percentages {
        <button type="button" class="small" on.click={scale(percent)}>"{percent}%"</button>
      }
    </div>
    if @rehearsal?.is_in_step == false {
      <p class="alert warning" role="alert">{wording.out_of_step}</p>
    }
    match @outcome {
      :done(after) => if @request is some(request) {
        for index in first_layer..last_layer + 1 {
          <Comparison after={after} index={index} window={window_round(request, after)}/>
        }
      }
      :refused(reason) => <Problem reason={reason}/>
    }
  </FormDialog>
}

view Comparison(after: Shot, index: Size, window: Span) {
  name = after.layers.get(index)?.name else return

  <div class="comparison">
    <small><b>{name}</b>", {window.label()}. Pinned poses are solid."</small>
    <small>"Before"</small>
    <Strip shot={project.shot} index={index} window={window} aria-label="{name} before"/>
    <small>"After"</small>
    <Strip shot={after} index={index} window={window} aria-label="{name} after"/>
  </div>
}

fn request_for(from: Span?, to: Span?) -> Retime? { Retime { from: try from, to: try to } }

// The frames on each side show what happens to the neighbors.
fn window_round(request: Retime, after: Shot) -> Span {
  start = min(request.from.start, request.to.start)
  end = max(request.from.end, request.to.end)
  Span { start: max(start - 4, 0), end: min(end + 8, after.length) }
}
