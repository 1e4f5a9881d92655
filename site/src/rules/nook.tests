import ./helpers { painted_in_order, slab }
import ./rock { Shape }

fn nooks_at(cell: Cell, shapes: [Shape]) -> List<Nook> {
  rock = painted_in_order(shapes)
  Nooks(rock, rock.cells()).at(cell)
}

test "a sliver of rock leaves a nook on each side, which leads to the air on that side" {
  expect nooks_at(Cell(5, 2), [slab(0, 160, 18.0, 19.0)]).sorted_by(it => it.top_left.y) == [
    Nook { top_left: Point(40, 16), bottom_right: Point(47, 17), air: Cell(5, 1) },
    Nook { top_left: Point(40, 19), bottom_right: Point(47, 23), air: Cell(5, 3) },
  ]
}

test "a slit leads to its mouth, however much nearer other air is" {
  shapes = [slab(16, 160, 16.0, 24.0), slab(0, 100, 19.0, 21.0, kind: :cut)]
  expect nooks_at(Cell(12, 2), shapes)
    == [Nook { top_left: Point(96, 19), bottom_right: Point(99, 20), air: Cell(1, 2) }]
  expect nooks_at(Cell(13, 2), shapes).is_empty()
}

test "a pocket that holds no whole cell leads nowhere" {
  expect nooks_at(Cell(5, 2), [slab(16, 160, 8.0, 40.0), slab(44, 52, 18.0, 30.0, kind: :cut)])
    == [Nook { top_left: Point(44, 18), bottom_right: Point(47, 23), air: none }]
}
