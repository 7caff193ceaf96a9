// Retiming the selected layers.
import widgets/toasts
import ../rules/retime { Retime }
import ../rules/wording { Outcome }
import ./project
import ./selection

pub fn rehearse(request: Retime) -> Outcome {
  (first, last) = selection.layers else return :refused("The dialogue can't be retimed.")
  wording.rehearse(project.shot, shot => shot.retime(first, last, request))
}

// The selection follows the drawings, so that they can be retimed again.
pub fn apply(request: Retime) {
  (first, last) = selection.layers else return
  length_before = project.shot.length
  if not project.change(shot => shot.retime(first, last, request)) { return }
  selection.select(request.to, first + 1, last + 1)
  if project.shot.length > length_before {
    toasts.show("The shot has grown to {project.shot.length} frames.")
  }
}
