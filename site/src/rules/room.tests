import ./helpers { cells_where }

test "a puff has room up to the far side of a thin wall" {
  wall = cells_where((column, _) => 80 <= column < 82)
  expect [72, 76, 79, 82].map(column => room_at(Cell(column, 0), wall)) == [56, 40, 16, 16]
  expect room_at(Cell(5, 43), cells_where((_, row) => row == 45)) == 16
}

test "a thick wall or a small stone takes no room" {
  expect room_at(Cell(79, 45), cells_where((column, _) => 80 <= column < 90)) == 56
  expect room_at(Cell(79, 45), cells_where((column, row) => column == 80 and 43 <= row < 48)) == 56
}
