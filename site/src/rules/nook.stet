// One pixel of rock makes its whole cell solid, so the sky still shows in parts of many solid
// cells. No mark goes into these nooks, but a puff's edge can reach them.
import ./air { neighbors }
import ./bare { beside }
import ./grid { Cell, Cells, cell_count, cell_size, every_cell }
import ./point { Point }
import ./rock { Pixels }

// A box round some bare pixels of one solid cell, and the nearest open cell that they lead to.
// That's none in a pocket that's too small to hold a whole cell.
pub data Nook { top_left: Point, bottom_right: Point, air: Cell? }

pub type Nooks { by_cell: List<List<Nook>> }
  claim @by_cell.size == cell_count

pub fn Nooks.empty() -> Nooks { Nooks { by_cell: List.filled(cell_count, List<Nook>()) } }

pub fn Nooks.new(rock: Pixels, solid: Cells) -> Nooks {
  var nooks = Nooks.empty(), settled = copy rock
  var frontier = Deque<(Point, Cell)>()
  for cell in every_cell().filter(it => not solid.has(it)) {
    for wall in neighbors(cell) {
      if not solid.has(wall) { continue }
      for along in 0..cell_size { frontier.push_back((facing(wall, cell, along), cell)) }
    }
  }

  while frontier.pop_front() is some((pixel, air)) {
    for next in beside(pixel) {
      if settled.has(next) or not solid.has(next.cell()) { continue }
      settled.add(next)
      nooks.add(next, air)
      frontier.push_back((next, air))
    }
  }

  for cell in every_cell().filter(it => solid.has(it)) {
    for at in 0..cell_size * cell_size {
      pixel = Point(cell.column * cell_size + at % cell_size, cell.row * cell_size + at / cell_size)
      if not settled.has(pixel) { nooks.add(pixel, none) }
    }
  }

  nooks
}

pub fn Nooks.at(self, cell: Cell) -> [Nook] { @by_cell[cell.number()] }

fn Nooks.add(edit self, pixel: Point, air: Cell?) {
  edit here = @by_cell[pixel.cell().number()]
  for edit nook in here {
    if nook.air != air { continue }
    nook.top_left = Point(min(nook.top_left.x, pixel.x), min(nook.top_left.y, pixel.y))
    nook.bottom_right = Point(max(nook.bottom_right.x, pixel.x), max(nook.bottom_right.y, pixel.y))
    return
  }

  here.push(Nook { top_left: pixel, bottom_right: pixel, air })
}

// One of the pixels along the side of `cell` that faces `wall`.
fn facing(wall: Cell, cell: Cell, along: Int) -> Point {
  (left, top) = (cell.column * cell_size, cell.row * cell_size)
  Point(
    (wall.column * cell_size + along).clamp(left, left + cell_size - 1),
    (wall.row * cell_size + along).clamp(top, top + cell_size - 1),
  )
}
