import json
import ./cycle { frame_count }
import ./helpers { arrow, cells_where, gusts_over, is_box_wall, paint }
import ./painting { Brush, Painting }
import ./rock { Shape }
import ./terrain { shapes_of }
import ./scenes { Scene }
import ./stroke { stroke_through }
import ./vector { Vector }

fn gale_round_a_box() -> Sky {
  solid = cells_where(is_box_wall)
  Sky(solid, Nooks.empty(), gusts_over(solid, [arrow((50, 300), (1250, 300), strength: 9)]))
}

fn sky_of(painting: Painting) -> Sky { Sky.over(painting.rock, painting.arrows) }

fn is_in_box(spot: Spot) -> Bool { 60 < spot.cell().column < 100 and 30 < spot.cell().row < 60 }

test "the marks outside a hollow all move, and those inside it don't" {
  marks = gale_round_a_box().marks
  expect marks.count(mark => is_in_box(mark.home())) > 150
  for mark in marks {
    expect (mark.track.spots[0] == mark.home()) == is_in_box(mark.home())
  }
}

test "not even the edge of a puff reaches into a hollow" {
  for mark in gale_round_a_box().marks.filter(it => not is_in_box(it.home())) {
    for place in mark.track.spots.map(spot => spot.vector()) {
      nearest = Vector(place.x.clamp(488.0, 800.0), place.y.clamp(248.0, 480.0))
      expect (nearest - place).length() >= F64(mark.room)
    }
  }
}

test "a few marks are renewed in every frame, and never many" {
  marks = gale_round_a_box().marks
  for frame in 0..frame_count {
    expect 0 < marks.count(mark => mark.cycle().age(frame) == 0) < marks.size * 3 / 100
  }
}

test "a cloud stays where it was painted, however hard the wind blows" {
  var cover = Cover()
  cover.brush(stroke_through([(400, 300)]), 90, 100)
  marks = Sky.over([], [arrow((50, 50), (290, 230), strength: each(1, 4, 10))]).marks
  for frame in 0..frame_count by 7 {
    var sum = Vector {}, total = 0.0
    for mark in marks {
      weight = F64(mark.thickness(cover) * mark.cycle().presence(frame))
      sum += mark.spot(frame).vector() * weight
      total += weight
    }

    expect (sum / total - Vector(400.0, 300.0)).length() < 5.0
  }
}

// This goes by the outlines that are drawn, and not by the cells that the claims speak of.
test "no mark is ever inside a painted outline" (drags: [(Brush, Point, Point); 6]) {
  set_time_limit(120s)
  var painting = Painting { ..Painting.blank(:noon), arrows: [arrow((0, 100), (1279, 600))] }
  for (brush, from, to) in drags {
    painting.apply(brush, stroke_through([(from.x, from.y), (to.x, to.y)])) catch _ {}
  }

  shapes = shapes_of(painting.rock)
  for mark in sky_of(painting).marks {
    expect not mark.track.spots.any(
      spot => is_painted(Point.nearest(spot.vector() - 0.499), shapes)
    )
  }
}

fn is_painted(pixel: Point, shapes: [Shape]) -> Bool {
  y = F64(pixel.y) + 0.5
  topmost = shapes.last_where(it => it.rib_at(pixel.x) is some(rib) and rib.top < y < rib.bottom)
  topmost is some(shape) and shape.kind != :cut
}

test "an arrow that starts in the sky just outside a hollow blows there, and not inside" {
  var painting = Painting { ..Scene.hollow.painting(), arrows: [] }
  paint(edit painting, :wind, [(337, 442), (1200, 442)])
  expect not pixels_of(painting.rock).has(Point(337, 442))
  sky = sky_of(painting)
  expect speeds_at(sky, 640.0, 442.0) == Speeds { least: 0.0, most: 0.0 }
  expect speeds_at(sky, 1100.0, 442.0).least > 0.0
}

data Speeds { least: F64, most: F64 }

// How fast the marks that pass a pixel go to the right, in pixels a frame.
fn speeds_at(sky: Sky, x: F64, y: F64) -> Speeds {
  var steps = List<F64>()
  for mark in sky.marks {
    for age in 1..mark.track.life {
      (from, to) = (mark.track.spots[age - 1].vector(), mark.track.spots[age].vector())
      if (from - Vector(x, y)).length() < 20.0 { steps.push(to.x - from.x) }
    }
  }

  steps.sort()
  Speeds { least: steps[0], most: steps[steps.size - 1] }
}

const long_way_west: List<(Int, Int)> = [(1100, 360), (200, 360)]

test "a short strong arrow turns part of a long weak one round, whichever was drawn first" {
  var painting = Painting.blank(:noon)
  paint(edit painting, :wind, long_way_west, strength: 5)
  paint(edit painting, :wind, [(560, 360), (720, 360)], strength: 10)
  if each(false, true) { painting.arrows.reverse() }
  sky = sky_of(painting)
  expect speeds_at(sky, 640.0, 360.0).least >= 0.25
  expect speeds_at(sky, 300.0, 360.0).most < 0.0
}

test "a short strong arrow has its way beside a long weak one" {
  var painting = Painting.blank(:noon)
  paint(edit painting, :wind, long_way_west, strength: 5)
  paint(edit painting, :wind, [(560, 320), (720, 320)], strength: 10)
  expect speeds_at(sky_of(painting), 640.0, 320.0).least >= 0.25
}

test "a short arrow of strength 5 has its way on a long one of strength 3" {
  var painting = Painting.blank(:noon)
  paint(edit painting, :wind, long_way_west, strength: 3)
  paint(edit painting, :wind, [(540, 360), (740, 360)], strength: 5)
  expect speeds_at(sky_of(painting), 640.0, 360.0).least >= 0.1
}

test "a stronger arrow turns part of the wind in the pass round" {
  var painting = Scene.pass.painting()
  paint(edit painting, :wind, [(1020, 515), (860, 515)], strength: 5)
  expect speeds_at(sky_of(painting), 940.0, 515.0).most < 0.0
}

test "a short strong arrow has its way against a long weak one in a narrow pass" {
  var painting = Painting.blank(:noon)
  for y in [310, 410] {
    paint(edit painting, :crags, [(150, y), (1150, y)], size: 30)
  }

  paint(edit painting, :wind, long_way_west, strength: 5)
  paint(edit painting, :wind, [(560, 355), (720, 355)], strength: 10)
  speeds = speeds_at(sky_of(painting), 640.0, 355.0)
  expect speeds.most >= 0.25
  expect speeds.least > 0.0
}

test "arrows of one length that meet head on move the cloud by half their difference" {
  (east, west, speed) = each((8, 2, 1.17), (5, 5, 0.0))
  var painting = Painting.blank(:noon)
  paint(edit painting, :wind, [(300, 360), (900, 360)], strength: east)
  paint(edit painting, :wind, [(900, 360), (300, 360)], strength: west)
  speeds = speeds_at(sky_of(painting), 600.0, 360.0)
  expect speed - 0.01 < speeds.least and speeds.most < speed + 0.01
}

test "a short arrow by itself moves the cloud at its full speed" {
  var painting = Painting.blank(:noon)
  paint(edit painting, :wind, [(560, 360), (720, 360)], strength: 10)
  speeds = speeds_at(sky_of(painting), 640.0, 360.0)
  expect 3.85 < speeds.least and speeds.most < 3.95
}

test "the cloud goes three times as fast between two crags as it does before them" {
  var painting = Painting.blank(:noon)
  paint(edit painting, :crags, [(640, 0), (640, 290)], size: 30)
  paint(edit painting, :crags, [(640, 430), (640, 719)], size: 30)
  paint(edit painting, :wind, [(100, 360), (400, 360)], strength: 3)
  sky = sky_of(painting)
  expect speeds_at(sky, 640.0, 355.0).least >= 3.0 * speeds_at(sky, 250.0, 360.0).most > 0.0
}

// Strokes as an earlier version saved them. The cuts come before, between and after the rock.
const older_rock = """
  [\{"kind":"mountain","size":60,"points":[\{"x":450,"y":200}]},
  \{"kind":"cut","size":50,"points":[\{"x":470,"y":280}]},
  \{"kind":"crag","size":40,"points":[\{"x":500,"y":290}]},
  \{"kind":"mountain","size":90,"points":[\{"x":1270,"y":600}]},
  \{"kind":"crag","size":90,"points":[\{"x":3,"y":2}]},
  \{"kind":"cut","size":15,"points":[\{"x":510,"y":285}]},
  \{"kind":"cut","size":30,"points":[\{"x":1279,"y":719}]}]
  """

// The numbers were taken from that version.
test "an older painting has the same rock and the same wind as it had" {
  rock = json.decode<List<RockStroke>>(older_rock)
  pixels = pixels_of(rock)
  var rock_print = 0, wind_print = 0
  for at in 0..1280 * 720 {
    if pixels.has(Point(at % 1280, at / 1280)) { rock_print = (rock_print * 31 + at) % 999_999_937 }
  }

  for mark in Sky.over(rock, [arrow((100, 250), (900, 330))]).marks {
    for spot in mark.track.spots {
      wind_print = (wind_print * 31 + spot.x * 7 + spot.y).floor_mod(999_999_937)
    }
  }

  expect (rock_print, wind_print) == (805647272, 589262821)
}
