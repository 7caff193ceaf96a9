// The shapes that the example's sketches are made of. Angles are in degrees, clockwise from the
// right.
import math { tau }
import ../rules/sketch { Stroke }

pub type Spot = (F64, F64)

pub fn curve(spots: [Spot]) -> Stroke { spots.map(((x, y)) => sketch.point_at(x, y)) }

pub fn toward(from: Spot, degrees: F64, radii: Spot) -> Spot {
  angle = degrees / 360.0 * tau
  (from.0 + radii.0 * angle.cos(), from.1 + radii.1 * angle.sin())
}

pub fn arc(center: Spot, radii: Spot, from: F64, to: F64) -> Stroke {
  steps = (radii.0 / 6.0).to_int_clamped(12, 24)
  curve(
    List.filled_by(steps + 1, i => toward(center, from + (to - from) * F64(i) / F64(steps), radii))
  )
}

// It overlaps itself a little, as one that's drawn by hand does.
pub fn oval(center: Spot, radii: Spot) -> Stroke { arc(center, radii, -100.0, 275.0) }

pub fn mirrored(strokes: [Stroke]) -> List<Stroke> {
  strokes.map(stroke => stroke.map(((x, y)) => (sketch.X(sketch.width - x), y)))
}

pub fn on_both_sides(strokes: [Stroke]) -> List<Stroke> { strokes + mirrored(strokes) }
