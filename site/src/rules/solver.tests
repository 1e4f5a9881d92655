import random
import ./arrow as arrow_rules { Arrow }
import ./blend { Strength }
import ./helpers { arrow, cells_where, flow_over, is_box_wall }
import ./point { Point }
import ./spot { Spot }
import ./stroke { stroke_through }
import ./vector { Vector }

// An arrow of strength 3 asks for a wind of 300.
fn wind(flow: Flow, column: Int, row: Int) -> Vector {
  sides = flow.crossings(Cell(column, row))
  Vector(F64(sides.left + sides.right), F64(sides.top + sides.bottom)) / 2.0
}

fn is_box_still(flow: Flow) -> Bool {
  cells_where((c, r) => 60 < c < 100 and 30 < r < 60 and not flow.is_still(Cell(c, r))) == Cells()
}

test "with no rock, one arrow moves the whole sky at its own speed" {
  flow = flow_over(Cells(), [arrow((100, 600), (340, 420))])
  for (column, row) in [(0, 0), (80, 45), (159, 89)] {
    expect (wind(flow, column, row) - Vector(240.0, -180.0)).length() < 4.0
  }
}

test "arrows that cross blow in the ratio of their strengths" {
  arrows = [arrow((520, 360), (760, 360), strength: 6), arrow((640, 240), (640, 480), strength: 2)]
  expect (wind(flow_over(Cells(), arrows), 80, 45).unit() - Vector(3.0, 1.0).unit()).length() < 0.08
}

test "the wind follows an arrow round a bend" {
  bend = List.filled_by(105, i => Vector((F64(i) * 0.03).sin(), -(F64(i) * 0.03).cos()))
  points = bend.map(it => Point.nearest(Vector(640.0, 360.0) + it * 200.0))
  flow = flow_over(Cells(), [Arrow { strength: 3, points }])
  for i in 10..100 by 10 {
    here = wind(flow, points[i].cell().column, points[i].cell().row)
    expect (here.unit() - Vector(-bend[i].y, bend[i].x)).length() < 0.15
    expect 240.0 < here.length() < 360.0
  }
}

test "the wind parts before a rock, and closes behind it" {
  flow = flow_over(cells_where(is_box_wall), [arrow((50, 364), (290, 364))])
  expect wind(flow, 58, 33).y < -150.0 and wind(flow, 58, 57).y > 150.0
  expect wind(flow, 102, 33).y > 150.0 and wind(flow, 102, 57).y < -150.0
}

test "the wind speeds up through a gap, and more through a narrower one" {
  // An arrow that runs on through the gap asks for just 300 there, and holds the wind back a
  // little.
  (tip, least) = each((290, 550.0), (1250, 420.0))
  arrows = [arrow((50, 360), (tip, 360))]
  wide = flow_over(cells_where((c, r) => 76 <= c < 84 and not 33 <= r < 57), arrows)
  narrow = flow_over(cells_where((c, r) => 76 <= c < 84 and not 41 <= r < 49), arrows)
  expect wind(wide, 80, 45).x > least
  expect wind(narrow, 80, 45).x > wind(wide, 80, 45).x * 1.5
}

test "an arrow that's drawn right across a hollow doesn't stir it" {
  expect is_box_still(flow_over(cells_where(is_box_wall), [
    arrow((50, 300), (1250, 300), strength: 10),
  ]))
}

test "an arrow in a hollow stirs it alone, whatever blows outside" {
  solid = cells_where(is_box_wall)
  inner = [arrow((520, 280), (760, 280)), arrow((760, 440), (520, 440))]
  alone = flow_over(solid, inner)
  in_storm = flow_over(solid, [arrow((640, 20), (640, 700), strength: 10)] + inner)
  expect wind(alone, 80, 35).x > 150.0 and alone.is_still(Cell(20, 35))
  expect cells_where(
    (c, r) => 60 < c < 100
      and 30 < r < 60
      and alone.crossings(Cell(c, r)) != in_storm.crossings(Cell(c, r))
  ) == Cells()
}

test "a single arrow in a hollow is followed, and the air comes back round it" {
  flow = flow_over(cells_where(is_box_wall), [arrow((540, 300), (740, 300))])
  expect wind(flow, 80, 37).x > 100.0
  expect wind(flow, 80, 56).x < -50.0
}

test "nothing blows with no arrows, no air, or an arrow that has no length" {
  expect flow_over(Cells(), []) == Flow.still(Cells())
  expect flow_over(Cells(), [arrow((9, 9), (9, 9)), Arrow { strength: 1, points: [Point(9, 9)] }])
    == Flow.still(Cells())
  all = cells_where((_, _) => true)
  expect flow_over(all, [arrow((9, 9), (99, 9))]) == Flow.still(all)
}

// Two straight arrows that oppose each other, on one line or side by side, in pixels.
data Duel {
  strengths: Strengths,
  middle: Point,
  degrees: Degrees,
  half_length: HalfLength,
  aside: Aside,
  overhangs: (Overhang, Overhang),
  is_weak_first: Bool,
}

data Strengths { strong: Strength, weak: Strength } where 2 * strong >= 3 * weak
type Degrees = Int where 0 <= it < 360
type HalfLength = Int where 20 <= it <= 400
type Aside = Int where -400 <= it <= 400

// How far the weak arrow runs on past an end of the strong one.
type Overhang = Int where -400 <= it <= 1400

// The pixels of a line that are in the picture, about six apart.
fn line(origin: Vector, heading: Vector, from: Int, to: Int) -> List<Point> {
  var points = List<Point>()
  for distance in from..=to by 6 {
    place = origin + heading * F64(distance)
    if is_in_picture(place) { points.push(Point.nearest(place)) }
  }

  points
}

fn is_in_picture(place: Vector) -> Bool { (Point.nearest(place).vector() - place).length() < 1.0 }

fn well_clear(points: [Point], others: [Point]) -> List<Point> {
  points.filter(point => others.all(other => other.distance_to(point) >= 200.0))
}

// How far a cloud at this pixel moves in one frame, in some direction.
fn speed_along(heading: Vector, point: Point, flow: Flow) -> F64 {
  step = Spot.at_pixel(point.x, point.y).carried(flow, :downwind).vector() - point.vector()
  step.dot(heading)
}

test "a clearly stronger arrow has its way, and the weaker keeps its own well clear of it" (
  duel: Duel,
) {
  set_time_limit(120s)
  angle = F64(duel.degrees) * 3.14159265 / 180.0
  (heading, middle) = (Vector(angle.cos(), angle.sin()), duel.middle.vector())
  strong = line(middle, heading, -duel.half_length, duel.half_length)
  weak = line(
    middle + Vector(-heading.y, heading.x) * F64(duel.aside),
    heading * -1.0,
    -duel.half_length - duel.overhangs.0,
    duel.half_length + duel.overhangs.1,
  )

  // The picture's edge may have left too little of either.
  if weak.size < 4 or strong.size < 7 { return }
  var arrows = [
    Arrow { strength: duel.strengths.strong, points: strong },
    Arrow { strength: duel.strengths.weak, points: weak },
  ]

  if duel.is_weak_first { arrows.reverse() }
  flow = flow_over(Cells(), arrows)
  blended = 0.39 * F64(duel.strengths.strong - duel.strengths.weak) / 2.0
  speed = speed_along(heading, strong[strong.size / 2], flow)

  // An arrow that's drawn 80 pixels long has 14 points. A shorter one may count for less.
  expect if strong.size >= 14 { speed >= blended / 4.0 } else { speed > 0.0 }
  for point in well_clear(weak, strong) { expect speed_along(heading, point, flow) < 0.0 }
}

// Two opposed arrows in a straight pass through rock, in pixels from the middle of the stronger.
data PassDuel {
  strengths: Strengths,
  degrees: Degrees,
  half_width: HalfWidth,
  // How far the pass runs each way. It may run right out of the picture.
  walls: (WallLength, WallLength),
  half_length: LongEnough,
  // How far each arrow is from the middle of the pass toward a wall.
  leans: (Percent, Percent),
  weak_ends: (Along, Along),
}

// These are the widths that Carve can cut.
type HalfWidth = Int where 15 <= it <= 90
type WallLength = Int where 10 <= it <= 750
type LongEnough = Int where 40 <= it <= 300
type Percent = Int where -100 <= it <= 100
type Along = Int where -750 <= it <= 750

test "a clearly stronger arrow has its way in a pass of any width, however long the weaker is" (
  duel: PassDuel,
) {
  set_time_limit(120s)
  angle = F64(duel.degrees) * 3.14159265 / 180.0
  (heading, middle) = (Vector(angle.cos(), angle.sin()), Vector(640.0, 360.0))
  aside = Vector(-heading.y, heading.x)
  solid = cells_where((column, row) => {
    place = (Vector(F64(column), F64(row)) + 0.5) * 8.0 - middle
    place.dot(aside).abs() > F64(duel.half_width)
      and -F64(duel.walls.0) < place.dot(heading) < F64(duel.walls.1)
  })

  // Both arrows keep a cell's width clear of the walls.
  lean = aside * F64(duel.half_width - 14) / 100.0
  strong = line(middle + lean * F64(duel.leans.0), heading, -duel.half_length, duel.half_length)
  (from, to) = duel.weak_ends
  weak = line(middle + lean * F64(duel.leans.1), heading * -1.0, min(from, to), max(from, to))
  if weak.size < 4 { return }
  flow = flow_over(solid, [
    Arrow { strength: duel.strengths.weak, points: weak },
    Arrow { strength: duel.strengths.strong, points: strong },
  ])
  blended = 0.39 * F64(duel.strengths.strong - duel.strengths.weak) / 2.0
  expect speed_along(heading, strong[strong.size / 2], flow) >= blended / 4.0
}

test "a stronger arrow has its way round the bend of a pass" {
  solid = cells_where((c, r) => not ((c < 145 and 10 <= r < 15) or (140 <= c < 145 and r >= 10)))
  flow = flow_over(solid, [
    arrow((20, 100), (1100, 100), strength: 2),
    arrow((1140, 500), (1140, 400), strength: 3),
  ])
  expect wind(flow, 142, 56).y < -100.0
}

test "of three arrows in one pass, the strongest has its way" {
  flow = flow_over(cells_where((_, row) => not 43 <= row < 47), [
    arrow((100, 360), (200, 360), strength: 2),
    arrow((800, 360), (100, 360), strength: 5),
    arrow((1000, 360), (each(1100, 1279), 360), strength: 10),
  ])
  expect wind(flow, 131, 45).x > 250.0
}

test "each of two passes goes the way of its own stronger arrow" {
  solid = cells_where((c, r) => 10 <= c < 150 and not (13 <= r < 17 or 73 <= r < 77))
  flow = flow_over(solid, [
    arrow((1200, 120), (80, 120), strength: 5),
    arrow((560, 120), (720, 120), strength: 10),
    arrow((80, 600), (1200, 600), strength: 2),
    arrow((720, 600), (560, 600), strength: 3),
  ])
  expect wind(flow, 80, 15).x > 250.0 / 4.0 and wind(flow, 80, 75).x < -50.0 / 4.0
}

test "an arrow of 80 pixels has its way even where the picture's edge hems it in" {
  arrows = [arrow((1279, 28), (0, 28), strength: 6), arrow((620, 23), (700, 23), strength: 9)]
  expect wind(flow_over(Cells(), arrows), 82, 2).x >= 150.0 / 4.0
}

test "a faint arrow keeps its way in a gale, even by the picture's edge" {
  (tail, tip, gale) = each(
    ((1064, 395), (851, 717), arrow((979, 348), (1068, 214), strength: 10)),
    ((130, 424), (130, 2), arrow((422, 546), (422, 586), strength: 10)),
    ((1271, 585), (1279, 567), arrow((1210, 254), (1130, 433), strength: 10)),
    ((1027, 1), (0, 640), arrow((911, 319), (1125, 185), strength: 10)),
  )
  faint = arrow(tail, tip, strength: 1)
  heading = Vector(F64(tip.0 - tail.0), F64(tip.1 - tail.1)).unit()
  flow = flow_over(Cells(), [faint, gale])
  for point in well_clear(faint.points, gale.points) {
    expect speed_along(heading, point, flow) > 0.0
  }
}

test "on one line, a short arrow that's a little stronger wins slowly, and an equal one makes a calm" {
  (long, short, least, most) = each((9, 10, 25.0, 50.0), (5, 5, -15.0, 15.0))
  arrows = [
    arrow((1100, 360), (200, 360), strength: long),
    arrow((560, 360), (720, 360), strength: short),
  ]
  expect least < wind(flow_over(Cells(), arrows), 80, 45).x < most
}

test "a weak arrow doesn't win by being scribbled round and round" {
  lap: List<(Int, Int)> = [(1100, 360), (200, 360), (200, 100), (1100, 100)]
  scribble = Arrow { strength: 4, points: stroke_through(lap + lap + lap) }
  flow = flow_over(Cells(), [scribble, arrow((560, 360), (720, 360), strength: 6)])
  expect wind(flow, 80, 45).x > 25.0
}

test "the wind still quickens in a gap when the arrow that runs through it is opposed" {
  opponent =
    each(arrow((1250, 360), (50, 360), strength: 2), arrow((1250, 60), (950, 60), strength: 2))
  flow = flow_over(cells_where((c, r) => 76 <= c < 84 and not 41 <= r < 49), [
    arrow((50, 360), (1250, 360), strength: 8),
    opponent,
  ])
  expect wind(flow, 80, 45).x > 2.0 * wind(flow, 30, 45).x > 0.0
}

// The fit may overshoot a little where a strong arrow lies beside a weak one.
test "40 arrows that agree blow the whole sky their way, however they're strewn" {
  set_time_limit(120s)
  (weakest, strongest) = each((1, 1), (1, 10), (3, 5), (9, 10))
  var rng = random.new(each(1, 2))
  arrows = List.filled_by(40, _ => {
    (x, y) = (rng.below(900), rng.below(720))
    arrow(
      (x, y),
      (x + 20 + rng.below(360), y),
      strength: weakest + rng.below(strongest - weakest + 1),
    )
  })

  flow = flow_over(Cells(), arrows)
  for row in 0..90 {
    for column in 0..160 {
      expect 85.0 * F64(weakest) < wind(flow, column, row).x < 115.0 * F64(strongest)
    }
  }
}

test "the wind winds all the way through a maze" {
  // Each wall is open at the top or the bottom, by turns.
  solid = cells_where(
    (column, row) => (column % 8 == 4 and (if column % 16 == 4 { row < 80 } else { row >= 10 }))
      or row is 0 | 89
  )
  flow = flow_over(solid, [arrow((0, 680), (1279, 680), strength: 10)])
  for column in 8..160 by 8 {
    expect wind(flow, column, 45).y * (if column % 16 == 0 { 1.0 } else { -1.0 }) > 10.0
  }
}

test "each of 40 hollows is stirred by its own arrow" {
  solid = cells_where((column, row) => column % 20 == 0 or row % 18 == 0)
  arrows = List.filled_by(40, at => {
    (x, y, way) = (at % 8 * 160 + 84, at / 8 * 144 + 44, if at % 3 == 0 { -48 } else { 48 })
    arrow((x - way, y), (x + way, y), strength: at % 10 + 1)
  })

  flow = flow_over(solid, arrows)
  for at, it in arrows {
    speed = wind(flow, at % 8 * 20 + 10, at / 8 * 18 + 5).x * (if at % 3 == 0 { -1.0 } else { 1.0 })
    expect speed > 20.0 * F64(it.strength)
  }
}
