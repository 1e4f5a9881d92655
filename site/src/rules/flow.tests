import ./helpers { cells_where }

// Proposes a wind of 10 to the right, which takes no notice of the rock.
fn stirred(rock: [(Int, Int)]) -> Flow {
  var flow = Flow.still(cells_where((column, row) => rock.has((column, row))))
  basin = Basin(cells_where((column, row) => not rock.has((column, row))))
  flow.stir(basin, List.filled_by(corner_count, at => i32(at / (columns + 1) * 10)))
  flow
}

test "levels that rise downward blow to the right" {
  expect stirred([]).crossings(Cell(5, 5)) == Crossings { left: 10, right: 10 }
}

test "the air that a rock stops has to go round it" {
  flow = stirred([(5, 5)])
  expect flow.is_still(Cell(5, 5))
  expect flow.crossings(Cell(4, 5)) == Crossings { left: 10, bottom: 10 }
  expect flow.crossings(Cell(5, 6)) == Crossings { left: 20, right: 20 }
}

test "rocks that touch at a corner are one wall" {
  expect stirred([(5, 5), (6, 6)]).crossings(Cell(6, 7)) == Crossings { left: 30, right: 30 }
}
