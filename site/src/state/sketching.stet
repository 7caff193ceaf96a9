// Sketching on the drawing that's under the cursor.
import ../rules/sketch { Point, Stroke }
import ../rules/track { Drawing }
import ./other_tabs
import ./playback
import ./project
import ./selection

pub data Target { layer: Size, drawing: Drawing }

pub var has_pencil = false

// The stroke that's under way, and the pointer that's making it.
pub var stroke: Stroke = []
var pointer: Int? = none

pub live is_sketching = @has_pencil and not playback.is_playing
pub live target: Target? = if @is_sketching { target_under_cursor() } else { none }

task drop_stale_stroke {
  restart on @target, other_tabs.changes

  cancel()
}

fn target_under_cursor() -> Target? {
  layer = try selection.layer
  Target { layer, drawing: try project.shot.layers[layer].track.drawing_at(selection.cursor.line) }
}

pub fn toggle_pencil() {
  @has_pencil = not @has_pencil
  if @has_pencil and playback.is_playing { playback.toggle() }
}

pub fn begin(id: Int, point: Point) {
  if @target is none or @pointer is not none { return }
  (@pointer, @stroke) = (id, [point])
}

pub fn follow(id: Int, point: Point) {
  if @pointer == id { sketch.extend(edit @stroke, point) }
}

pub fn finish(id: Int) {
  if @pointer != id { return }
  finished = copy @stroke
  cancel()
  on = @target else return
  project.change(shot => shot.add_stroke(on.layer, on.drawing, finished))
}

pub fn cancel() { (@pointer, @stroke) = (none, []) }

pub fn wipe() {
  on = @target else return
  project.change(shot => shot.wipe_sketch(on.layer, on.drawing))
}
