// The forms that add and cut frames, and say what would come of that before it's applied.
import ../rules/frames { Frame, FrameCount, Span }
import ../rules/losses
import ../rules/rows { Shift }
import ../rules/shot { Shot }
import ../rules/wording { Outcome }
import ../state/commands
import ../state/project
import ../state/selection
import ./form_parts { FormDialog, NumberField, Problem }

pub view AddFramesForm() {
  var count: Int? = 1
  var after: Int? = selection.span.end

  live held = Span.typed(@after, @after, project.shot.length)?.start
  live outcome = outcome_of_adding(project.shot, @held, @count)

  fn accept() {
    (some(frame), some(frames)) = (@held, @count) else return
    if project.change(shot => shot.add_frames(frame, frames)) { selection.go_to_frame(frame + 1) }
    commands.close_dialog()
  }

  <FormDialog
    title="Add frames"
    accept="Apply"
    can_accept={@outcome is :done(_)}
    on.accept={accept()}
  >
    <div class="row">
      <NumberField label="Frames to add" number={edit @count} autofocus/>
      <NumberField label="After frame" number={edit @after}/>
    </div>
    <Forecast outcome={@outcome} shift={shift_of_adding(@held, @count)}/>
  </FormDialog>
}

pub view CutFramesForm() {
  var first: Int? = selection.span.start + 1
  var last: Int? = selection.span.end

  live span = Span.typed(@first, @last, project.shot.length)
  live outcome = outcome_of_cutting(project.shot, @first, @last)

  fn accept() {
    frames = copy @span else return
    if project.change(shot => shot.cut_frames(frames)) {
      selection.go_to_frame(min(frames.start, project.shot.length - 1))
    }

    commands.close_dialog()
  }

  <FormDialog
    title="Cut frames"
    accept="Apply"
    can_accept={@outcome is :done(_)}
    on.accept={accept()}
  >
    <div class="row">
      <NumberField label="From frame" number={edit @first} autofocus/>
      <NumberField label="To frame" number={edit @last}/>
    </div>
    <Forecast outcome={@outcome} shift={@span.map(frames => Shift.cutting(frames))}/>
  </FormDialog>
}

view Forecast(outcome: Outcome, shift: Shift?) {
  match outcome {
    :done(shot) => {
      <p class="muted" role="status">
        "The shot will have {shot.length.with_noun("frame", "frames")}."
        if shot.recording != project.shot.recording and shot.recording is some(moved) {
          " The recording will move with its syllables, to start on frame {moved.start + 1}."
        }
      </p>
      if shift is some(rows) { <Losses after={shot} shift={rows}/> }
    }
    :refused(reason) => <Problem reason={reason}/>
  }
}

view Losses(after: Shot, shift: Shift) {
  syllables = losses.cut_syllables(project.shot, shift)

  if not syllables.is_empty() {
    <p class="alert warning" role="alert">
      {wording.warn_of_cut_syllables(syllables, after.recording is not none)}
    </p>
  }
  if losses.frames_leaving_their_sound(project.shot, after, shift) is some(frames) {
    <p class="alert warning" role="alert">
      "What's now on {frames.label()} will be beside another part of the recording."
    </p>
  }
}

fn shift_of_adding(after: Frame?, count: Int?) -> Shift? {
  Shift.adding(try after, try FrameCount.of(try count))
}

fn outcome_of_adding(shot: Shot, after: Frame?, count: Int?) -> Outcome {
  frame = after else return :refused("Give the frame to add them after, from 1 to {shot.length}.")
  if count is some(frames) and frames >= 1 {
    wording.rehearse(shot, it => it.add_frames(frame, frames))
  } else {
    :refused("Give a number of frames to add, of 1 or more.")
  }
}

fn outcome_of_cutting(shot: Shot, first: Int?, last: Int?) -> Outcome {
  if first is some(from) and last is some(to) and from > to {
    return :refused("The last frame to cut can't come before the first.")
  }

  frames = Span.typed(first, last, shot.length)
    else return :refused("Give the first and last frames to cut, from 1 to {shot.length}.")
  wording.rehearse(shot, it => it.cut_frames(frames))
}
