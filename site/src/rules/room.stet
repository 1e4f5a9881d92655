// A mark is a soft puff, and is wider than a thin wall. The rock is drawn over it, so a puff may
// lean on a wall, but it mustn't be so large that it shows on the other side.
import ./grid { Cell, Cells, cell_size, columns, rows }
import ./nook { Nook, Nooks }

const sight = 7
const window = 2 * sight + 1
pub const most_room = sight * cell_size

// Clouds are drawn small and then enlarged, which smears a puff by this many pixels.
const smear = 3

// How far a puff can reach from a cell before it shows behind rock. That's in any air that can't be
// reached without going out of sight, or in a nook that doesn't lead to air that can.
pub fn room_at(cell: Cell, solid: Cells, nooks: Nooks) -> Int {
  if solid.has(cell) { return 0 }
  is_open = List.filled_by(window * window, at => not solid.has(seen_from(cell, at)))
  if not is_open.has(false) { return most_room }
  var is_hidden = copy is_open
  reveal_from_middle(edit is_hidden)

  var nearest = most_room + smear
  for at, hidden in is_hidden {
    if hidden {
      nearest = min(nearest, length(pixels_between(at % window), pixels_between(at / window)))
    }

    if is_open[at] { continue }
    for nook in nooks.at(seen_from(cell, at)) {
      is_seen = nook.air is some(air) and position_of(air, cell) is some(it) and not is_hidden[it]
      if not is_seen { nearest = min(nearest, distance_to(nook, cell)) }
    }
  }

  max(nearest - smear, 0)
}

fn length(across: Int, down: Int) -> Int { (across * across + down * down).isqrt() }

fn distance_to(nook: Nook, cell: Cell) -> Int {
  (left, top) = (cell.column * cell_size, cell.row * cell_size)
  across = max(nook.top_left.x - left - cell_size, left - nook.bottom_right.x - 1)
  down = max(nook.top_left.y - top - cell_size, top - nook.bottom_right.y - 1)
  length(max(across, 0), max(down, 0))
}

// Where a cell is in the window round `middle`, or none if it's out of sight.
fn position_of(cell: Cell, middle: Cell) -> Int? {
  (across, down) = (cell.column - middle.column + sight, cell.row - middle.row + sight)
  if 0 <= across < window and 0 <= down < window { down * window + across } else { none }
}

fn seen_from(middle: Cell, at: Size) -> Cell {
  column = middle.column + at % window - sight
  row = middle.row + at / window - sight
  Cell(column.clamp(0, columns - 1), row.clamp(0, rows - 1))
}

fn reveal_from_middle(edit is_hidden: [Bool]) {
  var frontier: List<Int> = [sight * window + sight]
  while frontier.pop() is some(start) {
    if not is_hidden[start] { continue }

    // Going along a whole run of a row at once is much quicker than going a cell at a time.
    row_start = start - start % window
    var at = start
    while at > row_start and is_hidden[at - 1] { at -= 1 }
    while at < row_start + window and is_hidden[at] {
      is_hidden[at] = false
      if at >= window and is_hidden[at - window] { frontier.push(at - window) }
      if at + window < is_hidden.size and is_hidden[at + window] { frontier.push(at + window) }
      at += 1
    }
  }
}

// The width of the whole cells between the window's middle and one of its columns or rows.
fn pixels_between(position: Int) -> Int { max((position - sight).abs() - 1, 0) * cell_size }
