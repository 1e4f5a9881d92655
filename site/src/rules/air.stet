// Finds how far a wind can reach.
import ./grid { Cell, Cells, columns, rows }

// Whether `hollow` is walled in, so that there's rock at every step across its border.
pub spec fn is_sealed(hollow: Cells, solid: Cells) -> Bool {
  every a: Cell {
    every b: Cell {
      if are_side_by_side(a, b) and hollow.has(a) and not hollow.has(b) {
        solid.has(a) or solid.has(b)
      }
    }
  }
}

// Whether some sealed hollow has `cell` inside it and `start` outside.
pub spec fn is_sealed_off(cell: Cell, start: Cell, solid: Cells) -> Bool {
  any hollow: Cells {
    is_sealed(hollow, solid) and hollow.has(cell) and not hollow.has(start)
  }
}

pub spec fn are_side_by_side(a: Cell, b: Cell) -> Bool {
  (a.column - b.column).abs() + (a.row - b.row).abs() == 1
}

// The cells that can be reached from `start` without passing through rock.
pub fn air_around(start: Cell, solid: Cells) -> Cells {
  require not solid.has(start)

  claim result.has(start)
  claim every cell: Cell { not (result.has(cell) and solid.has(cell)) }
  claim every cell: Cell { not (result.has(cell) and is_sealed_off(cell, start, solid)) }

  var air = Cells()
  var frontier: List<Cell> = [start]
  air.add(start)
  while frontier.pop() is some(cell) {
    invariant every waiting in frontier { air.has(waiting) }
    invariant every c: Cell {
      if air.has(c) { not solid.has(c) and not is_sealed_off(c, start, solid) }
    }

    for next in neighbors(cell) {
      if solid.has(next) or air.has(next) { continue }
      air.add(next)
      frontier.push(next)
    }
  }

  air
}

pub fn neighbors(cell: Cell) -> List<Cell> {
  claim every other in result { are_side_by_side(other, cell) }

  (column, row) = (cell.column, cell.row)
  var found = List<Cell>()
  if column > 0 { found.push(Cell(column - 1, row)) }
  if column < columns - 1 { found.push(Cell(column + 1, row)) }
  if row > 0 { found.push(Cell(column, row - 1)) }
  if row < rows - 1 { found.push(Cell(column, row + 1)) }
  found
}
