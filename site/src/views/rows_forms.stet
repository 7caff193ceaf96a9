// The forms that add and cut frames, and say what would come of that before it's applied.
import ../rules/frames { Span }
import ../rules/losses
import ../rules/rehearsal { Outcome, rehearse }
import ../rules/rows { Shift }
import ../rules/shot { Refusal, Shot }
import ../rules/wording
import ../state/commands
import ../state/project
import ../state/selection
import ./form_parts { FormDialog, NumberField, Problem }

// What would come of a form's fields. There's a shift unless they're refused.
data Plan { outcome: Outcome, shift: Shift? = none }

pub view AddFramesForm() {
  var count: Int? = 1
  var after: Int? = selection.span.end

  live plan = plan_to_add(project.shot, @after, @count)

  <FormDialog
    title="Add frames"
    accept="Apply"
    can_accept={@plan.outcome is :done(_)}
    on.accept={apply(@plan)}
  >
    <div class="row">
      <NumberField label="Frames to add" number={edit @count} autofocus/>
      <NumberField label="After frame" number={edit @after}/>
    </div>
    <Forecast plan={@plan}/>
  </FormDialog>
}

pub view CutFramesForm() {
  var first: Int? = selection.span.start + 1
  var last: Int? = selection.span.end

  live plan = plan_to_cut(project.shot, @first, @last)

  <FormDialog
    title="Cut frames"
    accept="Apply"
    can_accept={@plan.outcome is :done(_)}
    on.accept={apply(@plan)}
  >
    <div class="row">
      <NumberField label="From frame" number={edit @first} autofocus/>
      <NumberField label="To frame" number={edit @last}/>
    </div>
    <Forecast plan={@plan}/>
  </FormDialog>
}

view Forecast(plan: Plan) {
  match plan.outcome {
    :done(shot) => {
      <p class="muted" role="status">
        "The shot will have {shot.length.with_noun("frame", "frames")}."
        if shot.recording != project.shot.recording and shot.recording is some(moved) {
          " The recording will move with its syllables, to start on frame {moved.start + 1}."
        }
      </p>
      if plan.shift is some(shift) { <Losses after={shot} shift={shift}/> }
    }
    :refused(reason) => <Problem reason={reason}/>
  }
}

view Losses(after: Shot, shift: Shift) {
  syllables = losses.cut_syllables(project.shot, shift)

  if not syllables.is_empty() {
    <p class="alert warning" role="alert">
      {wording.warn_of_cut_syllables(syllables, after.recording is not none)}
    </p>
  }
  if losses.frames_leaving_their_sound(project.shot, after, shift) is some(frames) {
    <p class="alert warning" role="alert">{wording.warn_of_frames_leaving_their_sound(frames)}</p>
  }
}

// The cursor goes to the first new frame, the one that closed the gap, or else the last.
fn apply(take plan: Plan) {
  (:done(after), some(shift)) = (plan.outcome, plan.shift) else return
  if project.change(shot => shot = copy after) {
    selection.go_to_frame(min(shift.start, project.shot.length - 1))
  }

  commands.close_dialog()
}

fn plan_to_add(shot: Shot, after: Int?, count: Int?) -> Plan {
  frame = Span.typed(after, after, shot.length)?.start
    else return refusal("Give the frame to add them after, from 1 to {shot.length}.")
  if count is some(frames) and frames >= 1 {
    plan_for(shot, it => it.add_frames(frame, frames))
  } else {
    refusal("Give a number of frames to add, of 1 or more.")
  }
}

fn plan_to_cut(shot: Shot, first: Int?, last: Int?) -> Plan {
  if first is some(from) and last is some(to) and from > to {
    return refusal("The last frame to cut can't come before the first.")
  }

  frames = Span.typed(first, last, shot.length)
    else return refusal("Give the first and last frames to cut, from 1 to {shot.length}.")
  plan_for(shot, it => it.cut_frames(frames))
}

fn plan_for(shot: Shot, move_rows: fn(edit Shot) -> Shift fails Refusal) -> Plan {
  var shift: Shift? = none
  outcome = rehearse(shot, it => shift = move_rows(edit it))
  Plan { outcome, shift }
}

fn refusal(reason: Text) -> Plan { Plan { outcome: :refused(reason) } }
