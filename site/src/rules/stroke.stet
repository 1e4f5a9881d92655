// The line that a pointer draws.
import ./point { Point }

pub const point_spacing = 6

// This is a dozen times across the picture. It bounds the work that rock or an arrow can cause.
pub const max_points = 2500

pub type Stroke = List<Point> where it.size >= 1

// What a painting keeps of a stroke of rock or an arrow. Other strokes leave only their effect.
pub type KeptStroke = List<Point> where 1 <= it.size <= max_points

pub type BrushSize = Int where 15 <= it <= 90

// Carries a stroke on toward `target` in even steps, so that a quick hand paints as a slow one
// does.
pub fn extend(edit stroke: Stroke, target: Point) {
  last = stroke[stroke.size - 1]
  step = (target.vector() - last.vector()).unit() * F64(point_spacing)
  count = (last.distance_to(target) / F64(point_spacing)).floor().to_int()
    else panic("two pixels are a finite distance apart")
  for steps in 1..=count {
    stroke.push(Point.nearest(last.vector() + step * F64(steps)))
  }
}

pub fn kept_part(stroke: Stroke) -> KeptStroke { stroke[..min(stroke.size, max_points)] }

// The stroke that's made by dragging straight from each of these pixels to the next.
pub fn stroke_through(corners: [(Int, Int)]) -> Stroke {
  var stroke: Stroke = [Point(corners[0].0, corners[0].1)]
  for (x, y) in corners { extend(edit stroke, Point(x, y)) }
  stroke
}

// The points at which a brush touches down, about `gap` apart. Both ends are among them.
pub fn dabs(stroke: [Point], gap: Int) -> List<Point> {
  stride = max(gap / point_spacing, 1)
  var found = List<Point>()
  for index, point in stroke {
    if index % stride == 0 or index == stroke.size - 1 { found.push(point) }
  }

  found
}
