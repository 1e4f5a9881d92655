// What the bare pixels lead to. This goes by the rock as it's seen, and not by its cells.
import ./air { are_side_by_side, is_sealed }
import ./grid { Cell, Cells, cell_size, height, width }
import ./point { Point }
import ./rock { Pixels }

// Whether there's rock at every step across the hollow's border.
pub spec fn is_walled(hollow: Set<Point>, rock: Pixels) -> Bool {
  every a: Point {
    every b: Point {
      if are_touching(a, b) and hollow.has(a) and not hollow.has(b) { rock.has(a) or rock.has(b) }
    }
  }
}

spec fn are_touching(a: Point, b: Point) -> Bool { (a.x - b.x).abs() + (a.y - b.y).abs() == 1 }

// Whether no wall stands between two pixels.
pub spec fn are_joined(a: Point, b: Point, rock: Pixels) -> Bool {
  every hollow: Set<Point> {
    if is_walled(hollow, rock) { hollow.has(a) == hollow.has(b) }
  }
}

// Whether a pixel is bare, and isn't shut in a pocket that's too small to hold an open cell.
pub spec fn is_in_air(pixel: Point, rock: Pixels, solid: Cells) -> Bool {
  not rock.has(pixel)
    and any open: Point { not solid.has(open.cell()) and are_joined(pixel, open, rock) }
}

// Whether this is the first of the points that's in the air.
pub spec fn is_first_in_air(points: [Point], index: Int, rock: Pixels, solid: Cells) -> Bool {
  0 <= index < points.size
    and is_in_air(points[index], rock, solid)
    and every earlier in 0..index { not is_in_air(points[earlier], rock, solid) }
}

// Whether no cell that's open holds any rock.
pub spec fn is_covered(rock: Pixels, solid: Cells) -> Bool {
  every pixel: Point {
    if rock.has(pixel) { solid.has(pixel.cell()) }
  }
}

// The nearest open cell that a pixel leads to. That's its own, unless it's in a nook.
pub fn air_at(start: Point, rock: Pixels, solid: Cells) -> Cell? {
  claim (result is not none) == is_in_air(start, rock, solid)
  claim if result is some(cell) {
    not solid.has(cell)
      and any open: Point { open.cell() == cell and are_joined(start, open, rock) }
  }

  if rock.has(start) { return none }
  var found = Set<Point>(), frontier = Deque<Point>()
  found.add(start)
  frontier.push_back(start)
  while frontier.pop_front() is some(pixel) {
    invariant found.has(start) and every waiting in frontier { found.has(waiting) }
    invariant every it in found { frontier.has(it) or is_explored(it, found, rock, solid) }

    if not solid.has(pixel.cell()) { return pixel.cell() }
    around = beside(pixel)
    for done, next in around {
      invariant found.has(start)
        and found.has(pixel)
        and every waiting in frontier { found.has(waiting) }
      invariant every it in found { not rock.has(it) and are_joined(start, it, rock) }
      invariant every it in found {
        it == pixel or frontier.has(it) or is_explored(it, found, rock, solid)
      }

      invariant every other in around[..done] { found.has(other) or rock.has(other) }

      if not rock.has(next) and found.add(next) { frontier.push_back(next) }
    }
  }

  prove is_walled(found, rock)
  none
}

spec fn is_explored(pixel: Point, found: Set<Point>, rock: Pixels, solid: Cells) -> Bool {
  solid.has(pixel.cell()) and every next: Point {
    if are_touching(pixel, next) { found.has(next) or rock.has(next) }
  }
}

// At the picture's edge, a pixel is its own neighbor.
pub fn beside(pixel: Point) -> [Point; 4] {
  claim every other in result { other == pixel or are_touching(pixel, other) }
  claim every other: Point {
    if are_touching(pixel, other) { result.has(other) }
  }

  (x, y) = (pixel.x, pixel.y)
  [
    Point(max(x - 1, 0), y),
    Point(min(x + 1, width - 1), y),
    Point(x, max(y - 1, 0)),
    Point(x, min(y + 1, height - 1)),
  ]
}

// The open cells of a hollow that's walled in are sealed by solid ones.
pub spec fn open_cells(hollow: Set<Point>, solid: Cells) -> Cells {
  claim every cell: Cell {
    result.has(cell) == (not solid.has(cell) and any pixel in hollow { pixel.cell() == cell })
  }

  var cells = Cells()
  for pixel in hollow {
    if not solid.has(pixel.cell()) { cells.add(pixel.cell()) }
  }

  cells
}

pub proof fn a_walled_hollow_is_sealed(hollow: Set<Point>, rock: Pixels, solid: Cells) {
  require is_walled(hollow, rock), is_covered(rock, solid)

  claim is_sealed(open_cells(hollow, solid), solid)
  claim every pixel: Point {
    if not solid.has(pixel.cell()) {
      open_cells(hollow, solid).has(pixel.cell()) == hollow.has(pixel)
    }
  }

  prove every a: Point {
    every b: Point {
      if are_in_open_neighbors(a, b, solid) { hollow.has(a) == hollow.has(b) }
    }
  } by {
    no_wall_is_in_open_cells(a, b, hollow, rock, solid)
  }

  prove every a: Cell {
    every b: Cell {
      if are_side_by_side(a, b) and open_cells(hollow, solid).has(a) and not solid.has(b) {
        open_cells(hollow, solid).has(b)
      }
    }
  } by {
    spec corner = Point(b.column * cell_size, b.row * cell_size)
    prove corner.cell() == b
    prove hollow.has(corner)
  }

  prove every pixel: Point {
    every other in hollow {
      if other.cell() == pixel.cell() and not solid.has(pixel.cell()) { hollow.has(pixel) }
    }
  } by {
    no_wall_is_in_open_cells(other, pixel, hollow, rock, solid)
  }
}

// Whether two pixels are in one open cell, or in two that are side by side.
spec fn are_in_open_neighbors(a: Point, b: Point, solid: Cells) -> Bool {
  not solid.has(a.cell())
    and not solid.has(b.cell())
    and (a.cell() == b.cell() or are_side_by_side(a.cell(), b.cell()))
}

proof fn no_wall_is_in_open_cells(
  a: Point,
  b: Point,
  hollow: Set<Point>,
  rock: Pixels,
  solid: Cells,
) {
  require is_walled(hollow, rock), is_covered(rock, solid), are_in_open_neighbors(a, b, solid)

  claim hollow.has(a) == hollow.has(b)
  decreases (a.x - b.x).abs() + (a.y - b.y).abs()

  if a != b {
    spec next = if a.x != b.x {
      Point(a.x + (b.x - a.x).clamp(-1, 1), a.y)
    } else {
      Point(a.x, a.y + (b.y - a.y).clamp(-1, 1))
    }

    no_wall_is_in_open_cells(next, b, hollow, rock, solid)
  }
}
