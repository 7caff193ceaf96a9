// Retiming the selected layers, at once or by dragging an edge of the selection.
import widgets/toasts
import ../rules/frames { Span, max_frames }
import ../rules/rehearsal { Outcome }
import ../rules/retime { Retime }
import ../rules/streak { Streak }
import ../rules/wording
import ./project
import ./selection

pub type Edge = start | end
pub data Rehearsal { outcome: Outcome, is_in_step: Bool = true }

// The retimes that the next one may carry on from.
var previous: Streak? = none

// What a drag is asking for. Nothing is changed until it's let go.
pub var dragged: Retime? = none

pub live outcome: Outcome? = @dragged.map(request => rehearse(request).outcome)
pub live shown_shot = if @outcome is some(:done(shot)) { shot } else { project.shot }

task drop_stale_drag {
  restart on selection.block, project.shot

  @dragged = none
}

pub fn grab() {
  @dragged = Retime { from: selection.span, to: selection.span }
}

pub fn drag(edge: Edge, frames: Int) {
  if edit @dragged is some(request) { request.to = with_edge_moved(request.from, edge, frames) }
}

pub fn release() {
  request = @dragged.take() else return
  if request.to != request.from { apply(request) }
}

pub fn nudge_end(frames: Int) {
  to = with_edge_moved(selection.span, :end, frames)
  if apply(Retime { from: selection.span, to }) { reveal_edge(:end) }
}

pub fn reveal_edge(edge: Edge) { Window.scroll_into_view("range-{edge.name}") }

fn with_edge_moved(span: Span, edge: Edge, frames: Int) -> Span {
  match edge {
    :start => Span { ..span, start: (span.start + frames).clamp(0, span.end - 1) }
    :end => Span { ..span, end: (span.end + frames).clamp(span.start + 1, max_frames) }
  }
}

pub fn rehearse(request: Retime) -> Rehearsal {
  (first, last) = selection.layers
    else return Rehearsal { outcome: :refused("The dialogue can't be retimed.") }

  var is_in_step = true
  result = rehearsal.rehearse(
    project.shot,
    shot => is_in_step = streak.carry_on(edit shot, first, last, request, @previous).is_in_step,
  )

  Rehearsal { outcome: result, is_in_step }
}

// The selection follows the drawings, so that they can be retimed again.
pub fn apply(request: Retime) -> ignorable Bool {
  (first, last) = selection.layers else return false
  if not project.change_and_announce_growth(
    shot => @previous = streak.carry_on(edit shot, first, last, request, @previous)
  ) {
    return false
  }

  selection.select(request.to, first + 1, last + 1)
  if @previous?.is_in_step == false { toasts.show(wording.out_of_step, kind: :warning) }
  true
}
