test "a stroke has the same points however the pointer's moves are cut up" {
  expect stroke_through([(10, 5), (30, 5)]).map(it => it.x) == [10, 16, 22, 28]
  expect stroke_through([(10, 5), (12, 5), (19, 5), (20, 5), (30, 5)]).map(it => it.x)
    == [10, 16, 22, 28]
}

test "a brush touches down at both ends of a stroke" {
  expect dabs(stroke_through([(10, 5), (40, 5)]), 12).map(it => it.x) == [10, 22, 34, 40]
}

test "an endless scribble goes on, but only its start can be kept" {
  scribble = stroke_through(List.filled_by(30, i => (i % 2 * 1279, i)))
  expect scribble.last()?.y == 29 and kept_part(scribble) == scribble[..2500]
}
