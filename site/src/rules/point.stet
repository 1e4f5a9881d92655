import json { Json }
import ./grid { Cell, cell_size, height, width }
import ./vector { Vector }

type X = Int where 0 <= it < width
type Y = Int where 0 <= it < height

// A pixel of the picture. Strokes are kept as lists of these.
pub data Point { x: X, y: Y }
pub Point is Json

pub fn Point.new(x: X, y: Y) -> Point { Point { x, y } }

// A pointer may be dragged past the picture's edge, and its stroke then runs along that edge.
pub fn Point.nearest(place: Vector) -> Point {
  Point(place.x.round().to_int_clamped(0, width - 1), place.y.round().to_int_clamped(0, height - 1))
}

pub fn Point.vector(self) -> Vector { Vector(F64(@x), F64(@y)) }
pub fn Point.cell(self) -> Cell { Cell(@x / cell_size, @y / cell_size) }
pub fn Point.distance_to(self, other: Point) -> F64 { (other.vector() - @vector()).length() }
