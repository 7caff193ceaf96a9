// One frame of the shot, with its layers stacked as they would be under the camera.
import ../rules/frames { Frame }
import ../rules/shot { Layer, Shot }
import ../rules/track { Drawing }

const width = 640
const height = 360

pub view Stage(shot: Shot, frame: Frame) {
  <svg
    id="stage"
    viewBox="0 0 {width} {height}"
    role="img"
    aria-label="The picture on frame {frame + 1}"
  >
    <PegHoles/>
    for index, layer in reverse shot.layers {
      if layer.track.drawing_at(frame) is some(drawing) {
        <StandIn
          layer={layer}
          drawing={drawing}
          place={(F64(index) + 1.0) / (F64(shot.layers.size) + 1.0)}
        />
      }
    }
  </svg>
}

view PegHoles() {
  <g class="pegs">
    <rect x="150" y="11" width="40" height="8" rx="4"/>
    <circle cx="320" cy="15" r="6"/>
    <rect x="450" y="11" width="40" height="8" rx="4"/>
  </g>
}

// A numbered card. Each number has its own tilt and height, so that its timing reads as motion.
view StandIn(layer: Layer, drawing: Drawing, place: F64) {
  swing = (F64(drawing) * 0.8).sin()
  rise = (F64(drawing) * 0.8).cos()

  <g
    class="stand-in ink-{layer.id}"
    transform="translate({place * F64(width)} {195.0 - rise * 40.0}) rotate({swing * 9.0})"
  >
    <rect x="-65" y="-80" width="130" height="160" rx="8"/>
    <text y="-50" font-size="17">{layer.name.first_bytes(12)}</text>
    <text y="40" font-size="70" font-weight="700">"{drawing}"</text>
  </g>
}
