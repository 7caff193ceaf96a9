// The line under the sheet, which says what's selected.
import ../state/project
import ../state/selection

pub view StatusBar() {
  live seconds = F64(selection.span.length()) / F64(project.shot.frame_rate)
  live names = ["Dialogue"] + project.shot.layers.map(layer => layer.name)
  live columns = @names[selection.block.left..selection.block.right + 1].join(", ")

  <footer class="status-bar">
    <span id="selected">
      "{@columns} · {selection.span.label()}"
      if selection.span.length() > 1 { " · {@seconds.to_fixed(2)} s" }
    </span>
  </footer>
}
