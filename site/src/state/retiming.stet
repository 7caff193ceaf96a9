// Retiming the selected layers, at once or by dragging an edge of the selection.
import widgets/toasts
import ../rules/frames { Span, max_frames }
import ../rules/retime { Retime }
import ../rules/shot { Shot }
import ../rules/wording { Outcome }
import ./project
import ./selection

pub type Edge = start | end

// The timing that a retime starts from, and what the latest one made of it.
data Source { shot: Shot, span: Span, layers: (Size, Size) }
data Latest { source: Source, shot: Shot, span: Span }

var latest: Latest? = none

// What a drag is asking for. Nothing is changed until it's let go.
pub var dragged: Retime? = none

pub live outcome: Outcome? = @dragged.map(request => rehearse(request))
pub live shown_shot = if @outcome is some(:done(shot)) { shot } else { project.shot }

task drop_stale_drag {
  restart on selection.block, project.shot

  @dragged = none
}

pub fn grab() {
  @dragged = Retime { from: selection.span, to: selection.span }
}

pub fn drag(edge: Edge, frames: Int) {
  if edit @dragged is some(request) { request.to = with_edge_moved(request.from, edge, frames) }
}

pub fn release() {
  request = @dragged.take() else return
  if request.to != request.from { apply(request) }
}

pub fn nudge_end(frames: Int) {
  apply(Retime { from: selection.span, to: with_edge_moved(selection.span, :end, frames) })
}

fn with_edge_moved(span: Span, edge: Edge, frames: Int) -> Span {
  match edge {
    :start => Span { ..span, start: (span.start + frames).clamp(0, span.end - 1) }
    :end => Span { ..span, end: (span.end + frames).clamp(span.start + 1, max_frames) }
  }
}

pub fn rehearse(request: Retime) -> Outcome {
  layers = selection.layers else return :refused("The dialogue can't be retimed.")
  source = source_for(request.from, layers)
  wording.rehearse(project.shot, shot => shot = source.retimed(request.to))
}

// The selection follows the drawings, so that they can be retimed again.
pub fn apply(request: Retime) {
  layers = selection.layers else return
  source = source_for(request.from, layers)
  length_before = project.shot.length
  if not project.change(shot => shot = source.retimed(request.to)) { return }
  @latest = Latest { source, shot: project.shot, span: request.to }
  selection.select(request.to, layers.0 + 1, layers.1 + 1)
  if project.shot.length > length_before {
    toasts.show("The shot has grown to {project.shot.length} frames.")
  }
}

// Each retime rounds to whole frames. So that this doesn't build up, one that carries on from the
// last starts again from the same timing as that did.
fn source_for(span: Span, layers: (Size, Size)) -> Source {
  if @latest is some(latest)
      and latest.span == span
      and latest.source.layers == layers
      and latest.shot == project.shot {
    return latest.source
  }

  Source { shot: project.shot, span, layers }
}

fn Source.retimed(self, to: Span) -> Shot {
  var shot = copy @shot
  shot.retime(@layers.0, @layers.1, Retime { from: @span, to })
  shot
}
