// The picture, and the grid of square cells that the wind is solved on. Distances are in the
// picture's pixels, whatever size it's shown at.

pub const width = 1280
pub const height = 720

pub const cell_size = 8
pub const columns = width / cell_size
pub const rows = height / cell_size
pub const cell_count = columns * rows
pub const corner_count = (columns + 1) * (rows + 1)

type Column = Int where 0 <= it < columns
type Row = Int where 0 <= it < rows
pub data Cell { column: Column, row: Row }

pub fn Cell.new(column: Column, row: Row) -> Cell { Cell { column, row } }

// Cells are numbered a row at a time, from the top left.
pub fn Cell.number(self) -> Size { @row * columns + @column }

fn Cell.numbered(number: Size) -> Cell { Cell(number % columns, number / columns) }

// In the order of their numbers.
pub fn every_cell() -> List<Cell> { List.filled_by(cell_count, number => Cell.numbered(number)) }

// A number for the top left corner of a cell. There's one more column and row of these.
pub fn corner(column: Int, row: Int) -> Size {
  require 0 <= column <= columns, 0 <= row <= rows

  row * (columns + 1) + column
}

// A set of cells, such as those that hold rock.
pub type Cells { flags: List<Bool> }
  claim @flags.size == cell_count

pub fn Cells.new() -> Cells { Cells { flags: List.filled(cell_count, false) } }

pub fn Cells.has(self, cell: Cell) -> Bool { @flags[cell.number()] }

pub fn Cells.add(edit self, cell: Cell) {
  claim every other: Cell { @has(other) == ((old self).has(other) or other == cell) }

  @flags[cell.number()] = true
}

pub proof fn same_cells(a: Cells, b: Cells) {
  require every cell: Cell { a.has(cell) == b.has(cell) }

  claim identical(a, b)

  prove every at in 0..cell_count { a.flags[at] == b.flags[at] } by {
    spec cell = Cell.numbered(at)
    prove cell.number() == at
    prove a.has(cell) == b.has(cell)
    prove a.has(cell) == a.flags[at] and b.has(cell) == b.flags[at]
  }
}
