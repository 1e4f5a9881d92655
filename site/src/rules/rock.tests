import ./grid { columns, rows }
import ./helpers { slab, solid_cells }

fn listed(cells: Cells) -> List<(Int, Int)> {
  var found = List<(Int, Int)>()
  for row in 0..rows {
    for column in 0..columns {
      if cells.has(Cell(column, row)) { found.push((column, row)) }
    }
  }

  found
}

test "a cell is solid if any of it is painted" {
  expect listed(solid_cells([slab(14, 18, 7.0, 9.0)])) == [(1, 0), (2, 0), (1, 1), (2, 1)]
  expect listed(solid_cells([slab(16, 24, 8.0, 16.0)])) == [(2, 1)]
}

test "a cut clears only the rock that was there before it" {
  (block, cut) = (slab(16, 24, 8.0, 16.0), slab(0, 76, 0.0, 40.0, kind: :cut))
  expect listed(solid_cells([block, cut])).is_empty()
  expect listed(solid_cells([cut, block])) == [(2, 1)]
}

test "a sliver between two cuts is still solid, until they meet" {
  (block, upper) = (slab(16, 24, 8.0, 16.0), slab(16, 24, 0.0, 11.0, kind: :cut))
  expect listed(solid_cells([block, upper, slab(16, 24, 12.0, 20.0, kind: :cut)])) == [(2, 1)]
  expect listed(solid_cells([block, upper, slab(16, 24, 11.0, 20.0, kind: :cut)])).is_empty()
}

test "a shape may hang over the picture's edges" {
  expect listed(solid_cells([slab(-40, 4, -50.0, 3.0), slab(1276, 1308, 715.0, 900.0)]))
    == [(0, 0), (159, 89)]
}
