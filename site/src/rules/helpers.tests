import ./arrow { Arrow, Gust, gusts_of }
import ./blend { Strength }
import ./flow { Flow }
import ./grid { Cell, Cells, cell_size, columns, rows }
import ./painting { Brush, Painting, Tool }
import ./point { Point }
import ./rock { Pixels, Rib, RockKind, Shape, rib_spacing }
import ./shift { Shift }
import ./solver { solve }
import ./stroke { BrushSize, stroke_through }

// Paints one stroke, straight from each of these pixels to the next.
pub fn paint(
  edit painting: Painting,
  tool: Tool,
  corners: [(Int, Int)],
  size: BrushSize = 40,
  strength: Strength = 3,
) {
  painting.apply(Brush { tool, size, strength }, stroke_through(corners))
}

// A rectangle. Its width has to be a whole number of ribs.
pub fn slab(left: Int, right: Int, top: F64, bottom: F64, kind: RockKind = :crag) -> Shape {
  require (right - left) % rib_spacing == 0

  Shape { left, ribs: List.filled((right - left) / rib_spacing + 1, Rib { top, bottom }), kind }
}

pub fn cells_where(is_in: fn(Int, Int) -> Bool) -> Cells {
  var cells = Cells()
  for column in 0..columns {
    for row in 0..rows {
      if is_in(column, row) { cells.add(Cell(column, row)) }
    }
  }

  cells
}

// The walls of a box, one cell thick, whose inside runs from (61, 31) to (99, 59).
pub fn is_box_wall(column: Int, row: Int) -> Bool {
  60 <= column <= 100 and 30 <= row <= 60 and not (60 < column < 100 and 30 < row < 60)
}

// A straight arrow, with a point about every six pixels.
pub fn arrow(from: (Int, Int), to: (Int, Int), strength: Strength = 3) -> Arrow {
  (tail, tip) = (Point(from.0, from.1).vector(), Point(to.0, to.1).vector())
  steps = ((tip - tail).length() / 6.0).to_int_clamped(1, 1000)
  points = List.filled_by(steps + 1, i => Point.nearest(tail + (tip - tail) * F64(i) / F64(steps)))
  Arrow { strength, points }
}

// Paints the shapes in order on one layer, as all rock was before it could be arranged.
pub fn painted_in_order(shapes: [Shape]) -> Pixels {
  var rock = Pixels()
  for shape in shapes { rock.paint(shape, Shift {}, shape.kind != :cut) }
  rock
}

pub fn solid_cells(shapes: [Shape]) -> Cells { painted_in_order(shapes).cells() }

// The arrows' gusts, where rock fills the whole of every solid cell.
pub fn gusts_over(solid: Cells, arrows: [Arrow]) -> List<Gust> {
  var rock = Pixels()
  for column in 0..columns {
    for row in 0..rows {
      if not solid.has(Cell(column, row)) { continue }
      for at in 0..cell_size * cell_size {
        rock.add(Point(column * cell_size + at % cell_size, row * cell_size + at / cell_size))
      }
    }
  }

  gusts_of(arrows, rock, solid)
}

pub fn flow_over(solid: Cells, arrows: [Arrow]) -> Flow { solve(solid, gusts_over(solid, arrows)) }
