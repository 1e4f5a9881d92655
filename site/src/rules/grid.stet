// The picture, and the grid of square cells that the wind is solved on. Distances are in the
// picture's pixels, whatever size it's shown at.

pub const width = 1280
pub const height = 720

pub const cell_size = 8
pub const columns = width / cell_size
pub const rows = height / cell_size
pub const cell_count = columns * rows
pub const corner_count = (columns + 1) * (rows + 1)

pub type Column = Int where 0 <= it < columns
pub type Row = Int where 0 <= it < rows
pub data Cell { column: Column, row: Row }

// A number for the top left corner of a cell. There's one more column and row of these.
pub fn corner(column: Int, row: Int) -> Size {
  require 0 <= column <= columns, 0 <= row <= rows

  row * (columns + 1) + column
}

// A set of cells, such as those that hold rock.
pub type Cells { flags: List<Bool> }
  claim @flags.size == cell_count

pub fn Cells.new() -> Cells { Cells { flags: List.filled(cell_count, false) } }

pub fn Cells.has(self, column: Column, row: Row) -> Bool { @flags[row * columns + column] }
pub fn Cells.holds(self, cell: Cell) -> Bool { @has(cell.column, cell.row) }

pub fn Cells.add(edit self, column: Column, row: Row) {
  claim every c in 0..columns {
    every r in 0..rows {
      @has(c, r) == ((old self).has(c, r) or (c == column and r == row))
    }
  }

  @flags[row * columns + column] = true
}
