import ./air { air_around }
import ./helpers { arrow, cells_where, gusts_over, is_box_wall }
import ./stroke { stroke_through }
import ./layers { pixels_of }
import ./terrain { RockStroke }

fn wish(arrows: [Arrow], x: F64, y: F64) -> Vector {
  sky = cells_where((_, _) => true)
  wish_at(Vector(x, y), gusts_over(Cells(), arrows).filter_map(it => it.course_in(sky))).wind
}

test "a single arrow is wished for everywhere" {
  expect wish([arrow((0, 0), (48, 0), strength: 4)], each(24.0, 1279.0), each(0.0, 719.0))
    == Vector(400.0, 0.0)
}

test "arrows that cross are blended in the ratio of their strengths" {
  arrows = [arrow((280, 400), (520, 400), strength: 6), arrow((400, 280), (400, 520), strength: 2)]
  expect wish(arrows, 400.0, 400.0) == Vector(300.0, 100.0)
}

test "arrows that meet head on cancel, unless one is stronger" {
  east = arrow((280, 400), (520, 400), strength: 5)
  expect wish([east, arrow((520, 400), (280, 400), strength: 5)], 50.0, 50.0) == Vector {}
  expect wish([east, arrow((520, 400), (280, 400), strength: 9)], 50.0, 50.0) == Vector(-200.0, 0.0)
}

test "a weak arrow still has its way close by" {
  arrows = [arrow((280, 100), (520, 100), strength: 1), arrow((520, 600), (280, 600), strength: 10)]
  expect 95.0 < wish(arrows, 400.0, 100.0).x < 100.0
}

test "an arrow that begins on rock belongs to the first air that it reaches" {
  solid = cells_where(is_box_wall)
  expect gusts_over(solid, [arrow((482, 360), (602, 360))])[0].source == Cell(61, 45)
  expect gusts_over(solid, [arrow((482, 300), (482, 420))]).is_empty()
}

test "an arrow that starts beside a wall blows on that side, however near it starts" {
  set_time_limit(120s)
  ring = stroke_through([(300, 150), (900, 150), (900, 620), (300, 620), (300, 150)])
  rock = pixels_of([RockStroke { kind: :crag, size: each(15, 40), points: ring }])
  solid = rock.cells()
  (from, to) = each((200, 600), (600, 200), (600, 1100), (1100, 600))
  air = air_around(Point(from, 400).cell(), solid)
  for y in 250..520 by 7 {
    var x = from
    while not rock.has(Point(x + (to - from).clamp(-1, 1), y)) { x += (to - from).clamp(-1, 1) }
    gust = arrow((x, y), (to, y)).gust(rock, solid) else panic("it starts in the air")
    expect air.has(gust.source) and gust.course_in(air) is not none
  }
}

test "an arrow that leaves the rock just before its tip still blows" {
  solid = cells_where((column, _) => column < 80)
  [gust] = gusts_over(solid, [arrow((600, 360), (648, 360))]) else panic("it reaches the air")
  expect gust.course_in(air_around(gust.source, solid)) is not none
}

type Reach = Int where 20 <= it <= 350
type Compass = Int where 0 <= it < 4

// An arrow that runs through the middle of the picture, this far before it and after it.
data Crossing { strength: Strength, compass: Compass, before: Reach, after: Reach }

fn Crossing.heading(self) -> (Int, Int) { [(1, 0), (0, 1), (-1, 0), (0, -1)][@compass] }

fn Crossing.arrow(self) -> Arrow {
  (x, y) = @heading()
  arrow(
    (640 - x * @before, 360 - y * @before),
    (640 + x * @after, 360 + y * @after),
    strength: @strength,
  )
}

test "where arrows meet, each counts by its strength and not by its length" (
  crossings: [Crossing; 3],
) {
  x = crossings.sum(it => 100 * it.strength * it.heading().0) / 3
  y = crossings.sum(it => 100 * it.strength * it.heading().1) / 3
  expect wish(crossings.map(it => it.arrow()), 640.0, 360.0) == Vector(F64(x), F64(y))
}

// A level or an upright arrow, anywhere in the picture.
data Dart { strength: Strength, compass: Compass, middle: Point, reach: Reach }

fn Dart.heading(self) -> Vector {
  [Vector(1.0, 0.0), Vector(0.0, 1.0), Vector(-1.0, 0.0), Vector(0.0, -1.0)][@compass]
}

fn Dart.end(self, sign: Int) -> Point {
  Point.nearest(@middle.vector() + @heading() * F64(sign * @reach))
}

// An arrow counts for a quarter at 70 pixels from its nearest part.
fn Dart.weight_at(self, place: Point) -> F64 {
  (a, b) = (@end(-1), @end(1))
  nearest =
    Point(place.x.clamp(min(a.x, b.x), max(a.x, b.x)), place.y.clamp(min(a.y, b.y), max(a.y, b.y)))
  1.0 / (1.0 + (nearest.distance_to(place) / 70.0).pow(2.0)).pow(2.0)
}

test "a painting's 40 arrows each count by their strength and their nearness" (
  darts: [Dart; 40],
  place: Point,
) {
  var sum = Vector {}, arrows = List<Arrow>()
  for dart in darts {
    sum += dart.heading() * F64(100 * dart.strength) * dart.weight_at(place)
    (tail, tip) = (dart.end(-1), dart.end(1))
    arrows.push(arrow((tail.x, tail.y), (tip.x, tip.y), strength: dart.strength))
  }

  // The blend rounds each of its two parts toward zero.
  miss = wish(arrows, F64(place.x), F64(place.y)) - sum / darts.sum(it => it.weight_at(place))
  expect miss.length() < 2.0
}
