import ./helpers { cells_where, is_box_wall }

const outside = Cell(0, 0)
const inside = Cell(80, 45)

test "a wall keeps the air inside it apart from the air outside" {
  solid = cells_where(is_box_wall)
  expect air_around(inside, solid) == cells_where((c, r) => 60 < c < 100 and 30 < r < 60)
  expect air_around(outside, solid) == cells_where((c, r) => not (60 <= c <= 100 and 30 <= r <= 60))
}

test "one missing cell in any wall lets the air in" {
  gap = each((60, 45), (100, 45), (80, 30), (80, 60))
  solid = cells_where((column, row) => is_box_wall(column, row) and (column, row) != gap)
  expect air_around(outside, solid).has(inside)
}

test "air doesn't slip between rocks that touch at a corner" {
  solid = cells_where((column, row) => (column - 80).abs() + (row - 45).abs() == 10)
  expect not air_around(outside, solid).has(inside)
}
