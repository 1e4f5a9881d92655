import ./helpers { cells_where }
import ./point { Point }
import ./rock { Pixels }
import ./stroke { stroke_through }
import ./layers { pixels_of }
import ./terrain { RockStroke }

fn room(column: Int, row: Int, solid: Cells) -> Int {
  room_at(Cell(column, row), solid, Nooks.empty())
}

test "a puff has room up to the far side of a thin wall, less its smear" {
  wall = cells_where((column, _) => 80 <= column < 82)
  expect [72, 76, 79, 82].map(column => room(column, 0, wall)) == [56, 37, 13, 13]
  expect room(5, 43, cells_where((_, row) => row == 45)) == 13
}

test "a thick wall or a small stone takes no room" {
  expect room(79, 45, cells_where((column, _) => 80 <= column < 90)) == 56
  expect room(79, 45, cells_where((column, row) => column == 80 and 43 <= row < 48)) == 56
}

test "a ragged slope takes hardly any room" {
  rock = pixels_of([RockStroke { kind: :mountain, size: 90, points: [Point(640, 100)] }])
  solid = rock.cells()
  expect 45 <= room_at(Point(510, 220).cell(), solid, Nooks(rock, solid))
}

// The bare pixels that are joined to any of these.
fn flood(take frontier: List<Point>, rock: Pixels) -> Set<Point> {
  var found = Set<Point>()
  while frontier.pop() is some(pixel) {
    if rock.has(pixel) or found.has(pixel) { continue }
    found.add(pixel)
    (x, y) = (pixel.x, pixel.y)
    frontier.extend([Point(x - 1, y), Point(x + 1, y), Point(x, y - 1), Point(x, y + 1)])
  }

  found
}

test "no puff outside a ring of crags has room to reach a pixel inside it" {
  set_time_limit(120s)
  (side, shift) = (each(46, 56, 90), each(0, 3, 6))
  (near, far) = (200 + shift, 200 + shift + side)
  points = stroke_through([(near, near), (far, near), (far, far), (near, far), (near, near)])
  rock = pixels_of([RockStroke { kind: :crag, size: 15, points }])
  solid = rock.cells()
  nooks = Nooks(rock, solid)
  inside = flood(List.filled_by(side - 16, down => Point(near + side / 2, near + 8 + down)), rock)
  expect inside.size > 20

  for column in 15..48 {
    for row in 15..48 {
      (left, top) = (column * cell_size, row * cell_size)
      if solid.has(Cell(column, row)) or inside.has(Point(left, top)) { continue }
      reach = F64(room_at(Cell(column, row), solid, nooks))
      for pixel in inside {
        nearest = Point(pixel.x.clamp(left, left + cell_size), pixel.y.clamp(top, top + cell_size))
        expect nearest.distance_to(pixel) >= reach
      }
    }
  }
}
