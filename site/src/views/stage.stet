// One frame of the shot, with its layers stacked as they would be under the camera.
import ../rules/frames { Frame }
import ../rules/shot { Layer, Shot }
import ../rules/sketch { Point, height, width }
import ../rules/track { Drawing }
import ../state/focus
import ../state/sketching

pub view Stage(shot: Shot, frame: Frame) {
  <svg
    id="stage"
    class.drawable={sketching.target is not none}
    viewBox="0 0 {width} {height}"
    role="img"
    aria-label="The picture on frame {frame + 1}"
    on.pointerdown={if event.button == 0 { sketching.begin(event.id, point_of(event)) }}
    on.pointermove={sketching.follow(event.id, point_of(event))}
    on.pointerup={
      sketching.finish(event.id)
      focus.give_to_sheet()
    }
    on.pointercancel={sketching.cancel()}
  >
    <PegHoles/>
    for index, layer in reverse shot.layers {
      drawing = layer.track.drawing_at(frame) else continue
      if sketching.target?.layer == index {
        <OnionSkin layer={layer} frame={frame}/>
        <Lines layer={layer} drawing={drawing} class="current"/>
        <path class="pencil ink-{layer.id}" d={sketch.path_of([sketching.stroke])}/>
      } else if layer.sketches.has(drawing) {
        <Lines
          layer={layer}
          drawing={drawing}
          class="current"
          class.faint={sketching.target is not none}
        />
      } else if sketching.target is none {
        <StandIn layer={layer} drawing={drawing} index={index} count={shot.layers.size}/>
      }
    }
  </svg>
}

fn point_of(event: PointerEvent) -> Point {
  scale = F64(width) / max(event.width, 1.0)
  sketch.point_at(event.x * scale, event.y * scale)
}

// A drawing's sketch, if it has one.
view Lines(layer: Layer, drawing: Drawing, ...path) {
  live path = layer.sketches.get(drawing).map(strokes => sketch.path_of(strokes.value))

  if @path is some(outline) { <path class="pencil ink-{layer.id}" d={outline} .../> }
}

// The drawings before and after show through, as a guide for one that goes between them.
view OnionSkin(layer: Layer, frame: Frame) {
  for drawing in layer.track.neighbors(frame) {
    <Lines layer={layer} drawing={drawing} class="onion"/>
  }
}

view PegHoles() {
  <g class="pegs">
    <rect x="150" y="11" width="40" height="8" rx="4"/>
    <circle cx="320" cy="15" r="6"/>
    <rect x="450" y="11" width="40" height="8" rx="4"/>
  </g>
}

// A numbered card stands in for a drawing that has no sketch. Each number has its own tilt and
// height, so that its timing reads as motion.
view StandIn(layer: Layer, drawing: Drawing, index: Size, count: Size) {
  room = F64(width) / (F64(count) + 1.0)
  swing = (F64(drawing) * 0.8).sin()
  rise = (F64(drawing) * 0.8).cos()

  <g
    class="stand-in ink-{layer.id}"
    transform="translate({room * F64(index + 1)} {195.0 - rise * 40.0}) rotate({swing * 9.0}) scale({min(room / 140.0, 1.0)})"
  >
    <rect x="-65" y="-80" width="130" height="160" rx="8"/>
    <text y="-50" font-size="17">{layer.name.first_bytes(12)}</text>
    <text y="40" font-size="70" font-weight="700">"{drawing}"</text>
  </g>
}
