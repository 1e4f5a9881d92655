// Where a mark is, and how the wind moves it from one frame to the next.
import ./flow { Flow }
import ./grid { Cell, Cells, cell_size, columns, rows }
import ./point { Point }
import ./vector { Vector }

// Spots are in whole numbers of these parts, and so are a flow's speeds.
pub const parts_per_pixel = 256
const parts_per_cell = cell_size * parts_per_pixel

// However hard the wind blows, a mark can't jump over a cell.
pub const longest_step = parts_per_cell

pub data Spot { x: Int, y: Int }

pub fn Spot.at_pixel(x: Int, y: Int) -> Spot {
  Spot { x: x * parts_per_pixel, y: y * parts_per_pixel }
}

pub fn Spot.vector(self) -> Vector { Vector(F64(@x), F64(@y)) / F64(parts_per_pixel) }

// Marks drift in and out over the picture's edge, beyond which its rock and wind carry straight on.
pub fn Spot.cell(self) -> Cell {
  Cell((@x / parts_per_cell).clamp(0, columns - 1), (@y / parts_per_cell).clamp(0, rows - 1))
}

pub fn Spot.is_within(self, distance: Int, other: Spot) -> Bool {
  (@x - other.x).abs() <= distance and (@y - other.y).abs() <= distance
}

// There's no rock anywhere in the box between two spots, and so none on the line that joins them.
pub spec fn is_clear_between(a: Spot, b: Spot, solid: Cells) -> Bool {
  every spot: Spot {
    if is_between(spot, a, b) { not solid.has(spot.cell()) }
  }
}

pub spec fn is_between(spot: Spot, a: Spot, b: Spot) -> Bool {
  min(a.x, b.x) <= spot.x <= max(a.x, b.x) and min(a.y, b.y) <= spot.y <= max(a.y, b.y)
}

pub spec fn Spot.is_in(self, pixel: Point) -> Bool {
  @x.floor_div(parts_per_pixel) == pixel.x and @y.floor_div(parts_per_pixel) == pixel.y
}

pub table Heading | sign: Int {
  downwind        | 1
  upwind          | -1
}

// Where the wind takes a spot in one frame, or where it has brought it from.
pub fn Spot.carried(self, flow: Flow, heading: Heading) -> Spot {
  proved require not flow.solid.has(@cell())

  claim is_clear_between(self, result, flow.solid) and not flow.solid.has(result.cell())
  claim result.is_within(longest_step, self)
  claim if flow.is_still(@cell()) { result == self }

  // Going by the wind halfway along the step keeps a mark from spiraling out of a whirl.
  (first_x, first_y) = @wind(flow, heading)
  (x, y) = Spot { x: @x + first_x / 2, y: @y + first_y / 2 }.wind(flow, heading)
  @slid(x, y, flow.solid)
}

// The wind changes evenly across a cell, from what crosses one side to what crosses the other.
fn Spot.wind(self, flow: Flow, heading: Heading) -> (Int, Int) {
  cell = @cell()
  sides = flow.crossings(cell)
  across = (@x - cell.column * parts_per_cell).clamp(0, parts_per_cell)
  down = (@y - cell.row * parts_per_cell).clamp(0, parts_per_cell)
  x = sides.left + (sides.right - sides.left) * across / parts_per_cell
  y = sides.top + (sides.bottom - sides.top) * down / parts_per_cell
  limited(x * heading.sign, y * heading.sign)
}

fn limited(x: Int, y: Int) -> (Int, Int) {
  claim result.0.abs() <= longest_step and result.1.abs() <= longest_step

  fastest = max(x.abs(), y.abs())
  if fastest <= longest_step { return (x, y) }
  (x * longest_step / fastest, y * longest_step / fastest)
}

// The flow never enters rock, but a straight step along it may clip a corner. Then the mark slides
// along the rock instead.
fn Spot.slid(self, x: Int, y: Int, solid: Cells) -> Spot {
  proved require x.abs() <= longest_step, y.abs() <= longest_step, not solid.has(@cell())

  claim is_clear_between(self, result, solid) and not solid.has(result.cell())

  across = Spot { x: @x + x, y: @y }
  down = Spot { x: @x, y: @y + y }
  both = Spot { x: @x + x, y: @y + y }
  if solid.has(across.cell()) {
    return if solid.has(down.cell()) { self } else { down }
  }

  if solid.has(down.cell()) or solid.has(both.cell()) { across } else { both }
}
