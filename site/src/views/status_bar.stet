// The line under the sheet, which says what's selected, or what a drag would do.
import ../rules/frames { Span, max_frames }
import ../state/project
import ../state/retiming
import ../state/selection
import ../state/soundtrack

pub view StatusBar() {
  <footer class="status-bar">
    if retiming.outcome is some(:refused(reason)) {
      <span id="selected" class="danger">{reason}</span>
    } else if retiming.dragged is some(request) {
      <span id="selected">"Retiming {request.from.label()} to {describe(request.to)}"</span>
    } else if selection.is_place_past_end {
      <span id="selected" role="status">"{selected_columns()} · {describe_place()}"</span>
    } else {
      <span id="selected">"{selected_columns()} · {describe(selection.span)}"</span>
      <span class="muted wide-only">{hint()}</span>
    }
    if soundtrack.level_at(selection.cursor.line) is some(level) {
      <span id="level">"Level {level}%"</span>
    }
  </footer>
}

fn selected_columns() -> Text {
  names = ["Dialogue"] + project.shot.layers.map(layer => layer.name)
  names[selection.block.left..selection.block.right + 1].join(", ")
}

fn describe(span: Span) -> Text {
  seconds = F64(span.length()) / F64(project.shot.frame_rate)
  if span.length() == 1 { span.label() } else { "{span.label()} · {seconds.to_fixed(2)} s" }
}

fn describe_place() -> Text {
  frame = selection.place.line
  if frame >= max_frames { return "no entry can go past frame {max_frames}" }
  "the next entry goes on frame {frame + 1}"
}

fn hint() -> Text {
  if selection.layers is none { return "Type a syllable where it's heard" }
  if selection.span.length() > 1 { return "Pull a handle to retime the range" }
  "Type a drawing number, or drag to select a range"
}
