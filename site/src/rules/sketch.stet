// A rough pencil sketch, which stands for a drawing in the preview.

pub const width = 640
pub const height = 360

pub type X = Int where 0 <= it <= width
pub type Y = Int where 0 <= it <= height
pub type Point = (X, Y)
pub type Stroke = List<Point>

// It's frozen so that the steps of Undo can share it.
pub type Sketch = Frozen<List<Stroke>>

// A point that's off the paper is moved to its edge.
pub fn point_at(x: F64, y: F64) -> Point {
  (x.round().to_int_clamped(0, width), y.round().to_int_clamped(0, height))
}

// Points that are very close together would only take up storage.
pub fn extend(edit stroke: Stroke, point: Point) {
  if stroke.last() is some(last) and (point.0 - last.0).abs() + (point.1 - last.1).abs() < 4 {
    return
  }

  stroke.push(point)
}

// An SVG path, which curves through the middle of each step so as to smooth a shaky hand.
pub fn path_of(strokes: [Stroke]) -> Text {
  var path = ""
  for stroke in strokes {
    [first, ..] = stroke else continue
    path.add("M{first.0} {first.1}")
    for i in 1..stroke.size - 1 {
      ((x, y), (next_x, next_y)) = (stroke[i], stroke[i + 1])
      path.add("Q{x} {y} {F64(x + next_x) / 2.0} {F64(y + next_y) / 2.0}")
    }

    last = stroke[stroke.size - 1]
    path.add("L{last.0} {last.1}")
  }

  path
}

// An SVG viewBox that's just round these strokes, for a thumbnail.
pub fn view_box_of(strokes: [Stroke]) -> Text {
  (xs, ys) =
    (strokes.flatten().map(point => Int(point.0)), strokes.flatten().map(point => Int(point.1)))
  (left, top) = ((xs.min() else 0) - 5, (ys.min() else 0) - 5)
  "{left} {top} {(xs.max() else 0) + 5 - left} {(ys.max() else 0) + 5 - top}"
}

expect view_box_of([[(10, 20)], [(50, 30)]]) == "5 15 50 20"
expect point_at(-5.0, 999.0) == (0, height)
expect path_of([[], [(3, 4)]]) == "M3 4L3 4"
