import ./helpers { arrow, cells_where, is_box_wall }

fn wish(arrows: [Arrow], x: F64, y: F64) -> Vector {
  sky = cells_where((_, _) => true)
  wish_at(Vector(x, y), arrows.filter_map(it => it.course_in(sky))).wind
}

test "a single arrow is wished for everywhere" {
  expect wish([arrow((0, 0), (48, 0), strength: 4)], each(24.0, 1279.0), each(0.0, 719.0))
    == Vector(400.0, 0.0)
}

test "arrows that cross are blended in the ratio of their strengths" {
  arrows = [arrow((280, 400), (520, 400), strength: 6), arrow((400, 280), (400, 520), strength: 2)]
  expect wish(arrows, 400.0, 400.0) == Vector(300.0, 100.0)
}

test "arrows that meet head on cancel, unless one is stronger" {
  east = arrow((280, 400), (520, 400), strength: 5)
  expect wish([east, arrow((520, 400), (280, 400), strength: 5)], 50.0, 50.0) == Vector {}
  expect wish([east, arrow((520, 400), (280, 400), strength: 9)], 50.0, 50.0) == Vector(-200.0, 0.0)
}

test "a weak arrow still has its way close by" {
  arrows = [arrow((280, 100), (520, 100), strength: 1), arrow((520, 600), (280, 600), strength: 10)]
  expect 95.0 < wish(arrows, 400.0, 100.0).x < 100.0
}

test "an arrow that begins on rock belongs to the first air that it reaches" {
  solid = cells_where(is_box_wall)
  expect arrow((482, 360), (602, 360)).source(solid) == Cell(61, 45)
  expect arrow((482, 300), (482, 420)).source(solid) is none
}

type Reach = Int where 20 <= it <= 350
type Compass = Int where 0 <= it < 4

// An arrow that runs through the middle of the picture, this far before it and after it.
data Crossing { strength: Strength, compass: Compass, before: Reach, after: Reach }

fn Crossing.heading(self) -> (Int, Int) { [(1, 0), (0, 1), (-1, 0), (0, -1)][@compass] }

fn Crossing.arrow(self) -> Arrow {
  (x, y) = @heading()
  arrow(
    (640 - x * @before, 360 - y * @before),
    (640 + x * @after, 360 + y * @after),
    strength: @strength,
  )
}

test "where arrows meet, each counts by its strength and not by its length" (
  crossings: [Crossing; 3],
) {
  x = crossings.sum(it => 100 * it.strength * it.heading().0) / 3
  y = crossings.sum(it => 100 * it.strength * it.heading().1) / 3
  expect wish(crossings.map(it => it.arrow()), 640.0, 360.0) == Vector(F64(x), F64(y))
}
