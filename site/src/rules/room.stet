// A mark is a soft puff, and is wider than a thin wall. The rock is drawn over it, so a puff may
// lean on a wall, but it mustn't be so large that it shows on the other side.
import ./grid { Cell, Cells, cell_size, columns, rows }

const sight = 7
const window = 2 * sight + 1
pub const most_room = sight * cell_size

// The distance from a cell to the nearest air that's behind rock, which is air that can't be
// reached without going out of sight.
pub fn room_at(cell: Cell, solid: Cells) -> Int {
  var is_hidden = List.filled_by(window * window, at => not solid.has(seen_from(cell, at)))
  if not is_hidden.has(false) { return most_room }
  reveal_from_middle(edit is_hidden)

  var room = most_room
  for at, hidden in is_hidden {
    if not hidden { continue }
    (across, down) = (pixels_between(at % window), pixels_between(at / window))
    room = min(room, (across * across + down * down).isqrt())
  }

  room
}

fn seen_from(middle: Cell, at: Size) -> Cell {
  column = middle.column + at % window - sight
  row = middle.row + at / window - sight
  Cell(column.clamp(0, columns - 1), row.clamp(0, rows - 1))
}

fn reveal_from_middle(edit is_hidden: [Bool]) {
  var frontier: List<Int> = [sight * window + sight]
  while frontier.pop() is some(at) {
    if not 0 <= at < is_hidden.size or not is_hidden[at] { continue }
    is_hidden[at] = false
    frontier.push(at - window)
    frontier.push(at + window)
    if at % window > 0 { frontier.push(at - 1) }
    if at % window < window - 1 { frontier.push(at + 1) }
  }
}

// The width of the whole cells between the window's middle and one of its columns or rows.
fn pixels_between(position: Int) -> Int { max((position - sight).abs() - 1, 0) * cell_size }
