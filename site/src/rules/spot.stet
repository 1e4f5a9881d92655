// Where a mark is, and how the wind moves it from one frame to the next.
import ./air { are_side_by_side, is_sealed }
import ./flow { Crossings, Flow }
import ./grid { Cell, Cells, cell_size, columns, rows }
import ./point { Point }
import ./vector { Vector }

// Spots are in whole numbers of these parts, and so are a flow's speeds.
pub const parts_per_pixel = 256
const parts_per_cell = cell_size * parts_per_pixel

// However hard the wind blows, a mark can't jump over a cell.
pub const longest_step = parts_per_cell

pub data Spot { x: Int, y: Int }

pub fn Spot.at_pixel(x: Int, y: Int) -> Spot {
  Spot { x: x * parts_per_pixel, y: y * parts_per_pixel }
}

pub fn Spot.vector(self) -> Vector { Vector(F64(@x), F64(@y)) / F64(parts_per_pixel) }

// Marks drift in and out over the picture's edge, beyond which its rock and wind carry straight on.
pub fn Spot.cell(self) -> Cell {
  Cell((@x / parts_per_cell).clamp(0, columns - 1), (@y / parts_per_cell).clamp(0, rows - 1))
}

pub fn Spot.is_within(self, distance: Int, other: Spot) -> Bool {
  (@x - other.x).abs() <= distance and (@y - other.y).abs() <= distance
}

// There's no rock anywhere in the box between two spots, and so none on the line that joins them.
pub spec fn is_clear_between(a: Spot, b: Spot, solid: Cells) -> Bool {
  every spot: Spot {
    if is_between(spot, a, b) { not solid.has(spot.cell()) }
  }
}

pub spec fn is_between(spot: Spot, a: Spot, b: Spot) -> Bool {
  min(a.x, b.x) <= spot.x <= max(a.x, b.x) and min(a.y, b.y) <= spot.y <= max(a.y, b.y)
}

pub spec fn Spot.is_in(self, pixel: Point) -> Bool {
  @x.floor_div(parts_per_pixel) == pixel.x and @y.floor_div(parts_per_pixel) == pixel.y
}

pub table Heading | sign: Int {
  downwind        | 1
  upwind          | -1
}

// Where the wind takes a spot in one frame, or where it has brought it from.
pub fn Spot.carried(self, flow: Flow, heading: Heading) -> Spot {
  proved require not flow.solid.has(@cell())

  claim is_clear_between(self, result, flow.solid) and not flow.solid.has(result.cell())
  claim result.is_within(longest_step, self)
  claim if flow.is_still(@cell()) { result == self }

  // In an even wind, it moves by just that much.
  spec here = flow.crossings(@cell())
  claim if is_even_around(@cell(), flow, here.left, here.top)
      and max(here.left.abs(), here.top.abs()) <= longest_step {
    result.x == @x + here.left * heading.sign and result.y == @y + here.top * heading.sign
  }

  (x, y) = @halfway(flow, heading).wind(flow, heading)
  @slid(x, y, flow.solid)
}

// Going by the wind halfway along the step keeps a mark from spiraling out of a whirl.
fn Spot.halfway(self, flow: Flow, heading: Heading) -> Spot {
  (x, y) = @wind(flow, heading)
  Spot { x: @x + x / 2, y: @y + y / 2 }
}

// Whether this cell and the eight round it are all open, and all have the same wind.
pub spec fn is_even_around(middle: Cell, flow: Flow, x: Int, y: Int) -> Bool {
  every cell: Cell {
    if (cell.column - middle.column).abs() <= 1 and (cell.row - middle.row).abs() <= 1 {
      not flow.solid.has(cell)
        and flow.crossings(cell) == Crossings { left: x, right: x, top: y, bottom: y }
    }
  }
}

// The wind changes evenly across a cell, from what crosses one side to what crosses the other.
fn Spot.wind(self, flow: Flow, heading: Heading) -> (Int, Int) {
  cell = @cell()
  across = (@x - cell.column * parts_per_cell).clamp(0, parts_per_cell)
  down = (@y - cell.row * parts_per_cell).clamp(0, parts_per_cell)
  wind_within(flow.crossings(cell), across, down, heading)
}

fn wind_within(sides: Crossings, across: Int, down: Int, heading: Heading) -> (Int, Int) {
  require 0 <= across <= parts_per_cell, 0 <= down <= parts_per_cell
  proved require sides.left + sides.top == sides.right + sides.bottom

  // Air that enters by one side and leaves by the next turns away from the corner between the
  // others.
  claim if (sides.left == 0 and sides.top == 0) or (sides.right == 0 and sides.bottom == 0) {
    not (result.0 < 0 and result.1 < 0) and not (result.0 > 0 and result.1 > 0)
  }

  claim if (sides.left == 0 and sides.bottom == 0) or (sides.right == 0 and sides.top == 0) {
    not (result.0 < 0 and result.1 > 0) and not (result.0 > 0 and result.1 < 0)
  }

  x = sides.left + (sides.right - sides.left) * across / parts_per_cell
  y = sides.top + (sides.bottom - sides.top) * down / parts_per_cell
  limited(x * heading.sign, y * heading.sign)
}

fn limited(x: Int, y: Int) -> (Int, Int) {
  claim result.0.abs() <= longest_step and result.1.abs() <= longest_step

  fastest = max(x.abs(), y.abs())
  if fastest <= longest_step { return (x, y) }
  (x * longest_step / fastest, y * longest_step / fastest)
}

// The flow never enters rock, but a straight step along it may clip a corner. Then the mark slides
// along the rock instead.
fn Spot.slid(self, x: Int, y: Int, solid: Cells) -> Spot {
  proved require x.abs() <= longest_step, y.abs() <= longest_step, not solid.has(@cell())

  claim is_clear_between(self, result, solid) and not solid.has(result.cell())

  across = Spot { x: @x + x, y: @y }
  down = Spot { x: @x, y: @y + y }
  both = Spot { x: @x + x, y: @y + y }
  if solid.has(across.cell()) {
    return if solid.has(down.cell()) { self } else { down }
  }

  if solid.has(down.cell()) or solid.has(both.cell()) { across } else { both }
}

// Whether two flows have the same rock, and the same wind all over a hollow that it seals.
pub spec fn agree_in(hollow: Cells, a: Flow, b: Flow) -> Bool {
  identical(a.solid, b.solid) and is_sealed(hollow, a.solid) and every cell: Cell {
    if hollow.has(cell) { a.crossings(cell) == b.crossings(cell) }
  }
}

// A step never leaves a sealed hollow, or feels the wind outside it.
pub proof fn a_step_feels_only_its_hollow(
  spot: Spot,
  heading: Heading,
  hollow: Cells,
  a: Flow,
  b: Flow,
) {
  require agree_in(hollow, a, b), hollow.has(spot.cell()), not a.solid.has(spot.cell())
  require spot.x.abs() < 1 << 40, spot.y.abs() < 1 << 40

  claim spot.carried(a, heading) == spot.carried(b, heading)
  claim hollow.has(spot.carried(a, heading).cell())

  spec middle = spot.halfway(a, heading)
  prove middle == spot.halfway(b, heading)
  halfway_is_not_outside(spot, heading, hollow, a)
  prove a.crossings(middle.cell()) == b.crossings(middle.cell())
  prove middle.wind(a, heading) == middle.wind(b, heading)
  a_clear_step_stays_inside(spot, spot.carried(a, heading), hollow, a.solid)
}

proof fn a_clear_step_stays_inside(from: Spot, to: Spot, hollow: Cells, solid: Cells) {
  require is_sealed(hollow, solid), hollow.has(from.cell())
  require is_clear_between(from, to, solid), to.is_within(longest_step, from)

  claim hollow.has(to.cell())

  spec corner = Spot { x: to.x, y: from.y }
  prove corner.cell() == from.cell() or are_side_by_side(from.cell(), corner.cell())
  prove corner.cell() == to.cell() or are_side_by_side(corner.cell(), to.cell())
}

// The only way out would be between two rocks that touch at a corner, and no wind blows that way.
proof fn halfway_is_not_outside(spot: Spot, heading: Heading, hollow: Cells, flow: Flow) {
  require is_sealed(hollow, flow.solid), hollow.has(spot.cell()), not flow.solid.has(spot.cell())
  require spot.x.abs() < 1 << 40, spot.y.abs() < 1 << 40

  spec (from, to) = (spot.cell(), spot.halfway(flow, heading).cell())
  claim hollow.has(to) or flow.solid.has(to)

  spec (x, y) = spot.wind(flow, heading)
  spec (beside, above) = (Cell(to.column, from.row), Cell(from.column, to.row))
  spec sides = flow.crossings(from)
  prove (to.column - from.column).abs() <= 1 and (to.row - from.row).abs() <= 1

  // To reach another cell, the wind blows toward that side, and no air crosses a side that's rock.
  prove (if to.column < from.column {
    x < 0 and (if flow.solid.has(beside) { sides.left == 0 })
  })
    and (if to.column > from.column {
      x > 0 and (if flow.solid.has(beside) { sides.right == 0 })
    })
    and (if to.row < from.row {
      y < 0 and (if flow.solid.has(above) { sides.top == 0 })
    })
    and (if to.row > from.row {
      y > 0 and (if flow.solid.has(above) { sides.bottom == 0 })
    })

  // So by wind_within's claims, there's a way to it through open air.
  prove not (flow.solid.has(beside) and flow.solid.has(above))
  prove above == from or are_side_by_side(from, above)
}
