// Where a brush has touched down along a stroke. The dabs are sorted into squares, and a place is
// only compared with those around it, so that the brush keeps up with a stroke of any length.
import ./grid { height, width }
import ./point { Point }
import ./stroke { BrushSize, Stroke, dabs }

const square_size = 20
const square_columns = width / square_size
const square_rows = height / square_size

pub type Footprint { squares: List<List<Point>> }

pub fn Footprint.new(stroke: Stroke, size: BrushSize) -> Footprint {
  var squares = List.filled(square_columns * square_rows, List<Point>())
  for dab in dabs(stroke, size / 2) {
    squares[dab.y / square_size * square_columns + dab.x / square_size].push(dab)
  }

  Footprint { squares }
}

// How far it is to the nearest dab, or none if that's beyond `reach`.
pub fn Footprint.distance_to(self, place: Point, reach: Size) -> F64? {
  (left, right) = (max(place.x - reach, 0), min(place.x + reach, width - 1))
  (top, bottom) = (max(place.y - reach, 0), min(place.y + reach, height - 1))
  var least_squared = reach * reach + 1
  for row in top / square_size..=bottom / square_size {
    for column in left / square_size..=right / square_size {
      for dab in @squares[row * square_columns + column] {
        (across, down) = (dab.x - place.x, dab.y - place.y)
        least_squared = min(least_squared, across * across + down * down)
      }
    }
  }

  if least_squared <= reach * reach { F64(least_squared).sqrt() } else { none }
}
