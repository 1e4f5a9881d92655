// A flow of air that can't enter rock, and can't pile up or run out anywhere.
//
// It's kept as a stream function: a level at each corner of the grid. The air that crosses a cell's
// side is the difference between the levels at that side's ends, so wind follows the contours, and
// is fast where they're squeezed together. All of a piece of rock lies at one level.
import graph { UnionFind }
import ./grid { Cell, Cells, columns, corner, corner_count, rows }

pub type Levels = List<i32> where it.size == corner_count

// The air that crosses each side of a cell in a frame, counted to the right and downward.
pub data Crossings { left: Int = 0, right: Int = 0, top: Int = 0, bottom: Int = 0 }

pub type Flow { pub readonly solid: Cells, levels: Levels }
  // No air crosses any side of a solid cell.
  claim every cell: Cell {
    if @solid.has(cell) { crossings_of(@levels, cell) == Crossings {} }
  }

fn crossings_of(levels: Levels, cell: Cell) -> Crossings {
  (column, row) = (cell.column, cell.row)
  top_left = Int(levels[corner(column, row)])
  top_right = Int(levels[corner(column + 1, row)])
  bottom_left = Int(levels[corner(column, row + 1)])
  bottom_right = Int(levels[corner(column + 1, row + 1)])
  Crossings {
    left: bottom_left - top_left,
    right: bottom_right - top_right,
    top: top_left - top_right,
    bottom: bottom_left - bottom_right,
  }
}

pub fn Flow.crossings(self, cell: Cell) -> Crossings {
  // What enters a cell leaves it.
  claim result.left + result.top == result.right + result.bottom

  crossings_of(@levels, cell)
}

pub fn Flow.is_still(self, cell: Cell) -> Bool { @crossings(cell) == Crossings {} }

pub fn Flow.still(take solid: Cells) -> Flow {
  claim identical(result.solid, old solid)
  claim every cell: Cell { result.is_still(cell) }

  Flow { solid, levels: List.filled(corner_count, i32(0)) }
}

// A stretch of air, and a number for each corner. Corners that are joined by anything but that air
// share a number, since they have to share a level.
pub type Basin { pub readonly air: Cells, pub readonly groups: List<Size> }
  claim @groups.size == corner_count
  claim every group in @groups { group < corner_count }
  claim every cell: Cell { @air.has(cell) or is_one_group(@groups, cell) }

spec fn is_one_group(groups: [Size], cell: Cell) -> Bool {
  require groups.size == corner_count

  (column, row) = (cell.column, cell.row)
  groups[corner(column, row)] == groups[corner(column + 1, row)]
    and groups[corner(column, row)] == groups[corner(column, row + 1)]
    and groups[corner(column, row)] == groups[corner(column + 1, row + 1)]
}

spec fn is_joined(joined: UnionFind, cell: Cell) -> Bool {
  (column, row) = (cell.column, cell.row)
  first = joined.smallest_in_set(corner(column, row))
  first == joined.smallest_in_set(corner(column + 1, row))
    and first == joined.smallest_in_set(corner(column, row + 1))
    and first == joined.smallest_in_set(corner(column + 1, row + 1))
}

pub fn Basin.new(take air: Cells) -> Basin {
  claim identical(result.air, old air)

  var joined = UnionFind()
  for column in 0..columns {
    for row in 0..rows {
      invariant every c: Cell {
        if (c.column, c.row) < (column, row) { air.has(c) or is_joined(joined, c) }
      }

      if air.has(Cell(column, row)) { continue }
      _ = joined.union(corner(column, row), corner(column + 1, row))
      _ = joined.union(corner(column, row), corner(column, row + 1))
      _ = joined.union(corner(column, row), corner(column + 1, row + 1))
    }
  }

  Basin { air, groups: joined.labels(corner_count) }
}

// What crosses a cell's sides, if the basin's groups are at these levels.
pub spec fn Basin.crossings(self, group_levels: Levels, cell: Cell) -> Crossings {
  crossings_of(List.filled_by(corner_count, at => group_levels[@groups[at]]), cell)
}

// Adds a wind to one basin, given as a level for each of its groups. The claims hold for any
// levels at all, so the solver that proposes them needs no proof.
pub fn Flow.stir(edit self, basin: Basin, group_levels: Levels) {
  proved require every cell: Cell { not (basin.air.has(cell) and @solid.has(cell)) }

  claim identical(@solid, old @solid)
  claim every cell: Cell {
    basin.air.has(cell) or @crossings(cell) == (old self).crossings(cell)
  }

  claim every cell: Cell {
    if (old self).is_still(cell) { @crossings(cell) == basin.crossings(group_levels, cell) }
  }

  @levels = List.filled_by(corner_count, at => @levels[at] + group_levels[basin.groups[at]])
}
