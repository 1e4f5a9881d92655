// Finds how far a wind can reach.
import ./grid { Cell, Cells, columns, rows, same_cells }

// Whether `hollow` is walled in, so that there's rock at every step across its border.
pub spec fn is_sealed(hollow: Cells, solid: Cells) -> Bool {
  every a: Cell {
    every b: Cell {
      if are_side_by_side(a, b) and hollow.has(a) and not hollow.has(b) {
        solid.has(a) or solid.has(b)
      }
    }
  }
}

// Whether no sealed hollow has one of these cells inside it and the other outside.
pub spec fn share_their_air(a: Cell, b: Cell, solid: Cells) -> Bool {
  every hollow: Cells {
    if is_sealed(hollow, solid) { hollow.has(a) == hollow.has(b) }
  }
}

// Whether `air` is one whole stretch of open cells, with no wall across it.
pub spec fn is_stretch(air: Cells, solid: Cells) -> Bool {
  is_sealed(air, solid)
    and (every cell: Cell { not (air.has(cell) and solid.has(cell)) })
    and every a: Cell {
      every b: Cell {
        if air.has(a) and air.has(b) { share_their_air(a, b, solid) }
      }
    }
}

pub spec fn are_side_by_side(a: Cell, b: Cell) -> Bool {
  (a.column - b.column).abs() + (a.row - b.row).abs() == 1
}

// The cells that can be reached from `start` without passing through rock.
pub fn air_around(start: Cell, solid: Cells) -> Cells {
  require not solid.has(start)

  claim result.has(start)
  claim is_stretch(result, solid)

  var air = Cells()
  var frontier: List<Cell> = [start]
  air.add(start)
  while frontier.pop() is some(cell) {
    invariant every waiting in frontier { air.has(waiting) }
    invariant every c: Cell {
      if air.has(c) { frontier.has(c) or is_explored(c, air, solid) }
    }

    around = neighbors(cell)
    for done, next in around {
      invariant air.has(cell) and air.has(start) and every waiting in frontier { air.has(waiting) }
      invariant every c: Cell {
        if air.has(c) { not solid.has(c) and share_their_air(c, start, solid) }
      }

      invariant every c: Cell {
        if air.has(c) and c != cell { frontier.has(c) or is_explored(c, air, solid) }
      }

      invariant every other in around[..done] { air.has(other) or solid.has(other) }

      if solid.has(next) or air.has(next) { continue }
      air.add(next)
      frontier.push(next)
    }
  }

  air
}

spec fn is_explored(cell: Cell, air: Cells, solid: Cells) -> Bool {
  every other: Cell {
    if are_side_by_side(cell, other) { air.has(other) or solid.has(other) }
  }
}

// Stretches of air never overlap.
pub proof fn a_cell_is_in_one_stretch(cell: Cell, a: Cells, b: Cells, solid: Cells) {
  require is_stretch(a, solid), is_stretch(b, solid), a.has(cell), b.has(cell)

  claim identical(a, b)

  same_cells(a, b)
}

pub fn neighbors(cell: Cell) -> List<Cell> {
  claim every other in result { are_side_by_side(other, cell) }
  claim every other: Cell {
    if are_side_by_side(other, cell) { result.has(other) }
  }

  (column, row) = (cell.column, cell.row)
  var found = List<Cell>()
  if column > 0 { found.push(Cell(column - 1, row)) }
  if column < columns - 1 { found.push(Cell(column + 1, row)) }
  if row > 0 { found.push(Cell(column, row - 1)) }
  if row < rows - 1 { found.push(Cell(column, row + 1)) }
  found
}
