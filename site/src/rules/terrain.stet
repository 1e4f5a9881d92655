// Grows the outlines of mountains, crags and cuts from the strokes that paint them.
import json { Json }
import ./grain { roughness, scatter }
import ./grid { width }
import ./point { Point }
import ./rock { Rib, RockKind, Shape, rib_spacing }
import ./shift { Shift }
import ./stroke { BrushSize, KeptStroke, dabs }

// How far a mountain's flank falls for each pixel that it goes sideways.
const flank_slope = 1.15

// How far rock is from where it was painted. The spot that it's held by stays in the picture, and
// no rock is painted as much as a picture's width outside, so no drag can take it this far.
pub type Displacement = Shift
  where -2 * width <= it.x <= 2 * width and -2 * width <= it.y <= 2 * width

// A stroke keeps the points that it was painted with, since they seed its outline.
pub data RockStroke {
  kind: RockKind,
  size: BrushSize,
  points: KeptStroke,
  shift: Displacement = Shift {},
  // Where it stood for each later cut, in order. It has stood at `shift` for any beyond these.
  stood: List<Displacement> = [],
  // Deeper rock is farther back. At the same depth, the later is in front.
  depth: Size = 0,
}

pub RockStroke is Json

pub fn RockStroke.stood_at(self, cut_number: Size) -> Displacement {
  @stood.get(cut_number) else @shift
}

// These are where they were painted.
pub fn shapes_of(strokes: [RockStroke]) -> List<Shape> {
  strokes.flat_map(stroke => stroke.shapes())
}

pub fn RockStroke.shapes(self) -> List<Shape> { shapes_along(@points, @kind, @size) }

fn shapes_along(points: KeptStroke, kind: RockKind, size: BrushSize) -> List<Shape> {
  match kind {
    :mountain => [mountain(points, size * 2)]
    // Lower crags are nearer, so they're painted last.
    :crag => dabs(points, size * 2 / 3).sorted_by(point => point.y).map(point => crag(point, size))
    :cut => dabs(points, size / 2).map(point => cut(point, size))
  }
}

// The stroke is the skyline, and the mountain's foot is `depth` below its lowest point.
fn mountain(ridge: KeptStroke, depth: Int) -> Shape {
  var lowest = 0, leftmost = ridge[0].x, rightmost = ridge[0].x
  for point in ridge { lowest = max(lowest, point.y) }
  foot = lowest + depth
  for point in ridge {
    spread = (F64(foot - point.y) / flank_slope).to_int_clamped(0, foot)
    leftmost = min(leftmost, point.x - spread)
    rightmost = max(rightmost, point.x + spread)
  }

  shape_across(:mountain, leftmost, rightmost, x => {
    rise = max(F64(foot) - skyline(ridge, x), 0.0)
    jag = min(rise, 16.0) * roughness(F64(x) / 26.0, F64(ridge[0].y))
    Rib { top: F64(foot) - rise + jag, bottom: F64(foot) }
  })
}

fn skyline(ridge: KeptStroke, x: Int) -> F64 {
  var top = flank(ridge[0], x)
  for point in ridge { top = min(top, flank(point, x)) }
  top
}

fn flank(from: Point, x: Int) -> F64 { F64(from.y) + F64((x - from.x).abs()) * flank_slope }

// A small pointed rock, which is wide enough to overlap the next one in any direction.
fn crag(center: Point, size: BrushSize) -> Shape {
  seed = center.x * 1000 + center.y
  bulk = F64(size) * (1.0 + 0.6 * scatter(seed, 0, 0.0, 1.0).pow(3.0))
  rise = bulk * scatter(seed, 1, 1.1, 1.5)
  spread = bulk.to_int_clamped(size, 2 * size)
  shape_across(:crag, center.x - spread, center.x + spread, x => {
    out = min(F64((x - center.x).abs()) / F64(spread), 1.0)
    jag = 1.0 + 0.3 * roughness(F64(x) / 11.0, F64(center.y))
    base = F64(center.y) + F64(size) * 0.3
    Rib {
      top: base - rise * (1.0 - out) * jag,
      bottom: base + F64(size) * 0.4 * (1.0 - out * out) * jag,
    }
  })
}

// A round hole with a rough edge.
fn cut(center: Point, size: BrushSize) -> Shape {
  shape_across(:cut, center.x - size, center.x + size, x => {
    half = F64(max(size * size - (x - center.x) * (x - center.x), 0)).sqrt()
    Rib {
      top: F64(center.y) - half * (1.0 + 0.2 * roughness(F64(x) / 23.0, 3.0)),
      bottom: F64(center.y) + half * (1.0 + 0.2 * roughness(F64(x) / 23.0, 9.0)),
    }
  })
}

// Ribs stand at the same places however wide a shape is, so it doesn't shimmer as it grows.
fn shape_across(kind: RockKind, from: Int, to: Int, rib_at: fn(Int) -> Rib) -> Shape {
  left = from.floor_div(rib_spacing) * rib_spacing
  count = (to - left).ceil_div(rib_spacing) + 1
  Shape { kind, left, ribs: List.filled_by(count, index => rib_at(left + index * rib_spacing)) }
}
