import ./grid { Cells, columns, rows }

pub fn cells_where(is_in: fn(Int, Int) -> Bool) -> Cells {
  var cells = Cells()
  for column in 0..columns {
    for row in 0..rows {
      if is_in(column, row) { cells.add(column, row) }
    }
  }

  cells
}

// The walls of a box, one cell thick, whose inside runs from (61, 31) to (99, 59).
pub fn is_box_wall(column: Int, row: Int) -> Bool {
  60 <= column <= 100 and 30 <= row <= 60 and not (60 < column < 100 and 30 < row < 60)
}
