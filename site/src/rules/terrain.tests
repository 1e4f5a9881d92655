import ./air { air_around }
import ./grid { Cells }
import ./helpers { solid_cells }
import ./stroke { stroke_through }

fn painted(kind: RockKind, size: BrushSize, corners: [(Int, Int)]) -> List<Shape> {
  RockStroke { kind, size, points: stroke_through(corners) }.shapes()
}

fn is_rock(solid: Cells, x: Int, y: Int) -> Bool { solid.has(Point(x, y).cell()) }

test "a mountain is solid from its skyline down to its foot" {
  solid = solid_cells(painted(:mountain, 40, [(400, 400), (600, 200), (800, 400)]))
  expect is_rock(solid, 600, 220) and is_rock(solid, 600, 470) and is_rock(solid, 370, 465)
  expect not is_rock(solid, 600, 175)
    and not is_rock(solid, 600, 490)
    and not is_rock(solid, 400, 350)
}

test "a single touch raises a peak, even in a corner" {
  (x, y) = each((0, 0), (640, 360), (1279, 690))
  expect is_rock(solid_cells(painted(:mountain, each(15, 90), [(x, y)])), x, y + 20)
}

test "a ring of crags is airtight, until it's cut" (size: BrushSize, lean: u8) {
  ring = painted(:crag, size, [
    (300, 200),
    (900, 190),
    (800 + Int(lean), 620),
    (200 + Int(lean), 600),
    (300, 200),
  ])
  (outside, inside) = (Point(0, 0).cell(), Point(600, 330).cell())
  expect not air_around(outside, solid_cells(ring)).has(inside)
  opened = ring + painted(:cut, 15, [(100, 330), (600, 330)])
  expect air_around(outside, solid_cells(opened)).has(inside)
}

// A canvas would fill such a part of an outline, though it covers no pixel.
test "no outline is ever turned inside out" (
  kind: RockKind,
  size: BrushSize,
  from: Point,
  to: Point,
) {
  for shape in painted(kind, size, [(from.x, from.y), (to.x, to.y)]) {
    expect shape.ribs.all(rib => rib.top <= rib.bottom)
  }
}
