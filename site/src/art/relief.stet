// Works out a rock's faces from its outline. The sun is on the left, so each summit throws a shadow
// to the right of a spur that runs down from it.
import ../rules/grain { roughness, scatter }
import ../rules/rock { Shape }
import ../rules/vector { Vector }

pub data Face { outline: List<Vector>, is_lit: Bool, opacity: F64 }

// A summit is the highest of this many ribs on each side.
const summit_span = 12
const spur_step = 5.0

pub fn skyline(shape: Shape) -> List<Vector> {
  List.filled_by(shape.ribs.size, index => Vector(F64(shape.rib_x(index)), shape.ribs[index].top))
}

// The faces to paint over a lit rock, in order. They reach down to `floor`.
pub fn faces(ridge: [Vector], floor: F64) -> List<Face> {
  tops = summits(ridge)
  var shadows = List<Face>(), creases = List<Face>()
  for number, summit in tops {
    saddle = lowest_between(ridge, summit, tops.get(number + 1) else (ridge.size - 1))
    spur = descent(ridge[summit], floor, scatter(seed_of(ridge[summit]), 0, -0.25, 0.3))
    gully = descent(ridge[saddle], floor, if number == tops.size - 1 { 3.0 } else { 0.45 })
    outline = ridge[summit..saddle] + gully + spur.reversed()
    shadows.push(Face { outline, is_lit: false, opacity: 0.92 })
    for index in 2..spur.size by 3 { creases.push(crease(spur[index], ridge[summit].y)) }
  }

  for index in 2..ridge.size by 5 { creases.push(cleft(ridge[index], floor)) }
  shadows + creases
}

fn summits(ridge: [Vector]) -> List<Int> {
  var found = List<Int>()
  for index, place in ridge {
    before = ridge[max(index - summit_span, 0)..index]
    after = ridge[index..min(index + summit_span, ridge.size)]
    if before.all(it => it.y > place.y) and after.all(it => it.y >= place.y) { found.push(index) }
  }

  found
}

fn lowest_between(ridge: [Vector], from: Int, to: Int) -> Int {
  var lowest = from
  for index in from..=to {
    if ridge[index].y >= ridge[lowest].y { lowest = index }
  }

  lowest
}

// A crooked line from `top` down to `floor`, which goes `lean` to the right for each pixel down.
fn descent(top: Vector, floor: F64, lean: F64) -> List<Vector> {
  steps = ((floor - top.y) / spur_step).ceil().to_int_clamped(1, 400)
  List.filled_by(steps + 1, step => {
    drop = F64(step) * spur_step
    sway = min(drop * 0.7, 12.0 + drop * 0.14) * roughness(top.x, (top.y + drop) / 42.0)
    top + Vector(drop * lean + sway, drop)
  })
}

// A fold that slants off a spur. It's dark on the lit side, and catches the light on the other.
fn crease(from: Vector, summit_level: F64) -> Face {
  seed = seed_of(from)
  is_lit = scatter(seed, 0, 0.0, 1.0) < 0.5
  lean = scatter(seed, 1, 0.45, 0.9) * if is_lit { 1.0 } else { -1.0 }
  drop = scatter(seed, 2, 0.4, 1.0) * min(20.0 + from.y - summit_level, 130.0)
  Face { outline: sliver(from, drop, lean), is_lit, opacity: scatter(seed, 3, 0.15, 0.45) }
}

// A faint crack that runs down from the skyline.
fn cleft(from: Vector, floor: F64) -> Face {
  seed = seed_of(from)
  drop = scatter(seed, 0, 0.15, 0.55) * (floor - from.y)
  outline = sliver(from, drop, scatter(seed, 1, -0.4, 0.15))
  Face { outline, is_lit: false, opacity: scatter(seed, 2, 0.1, 0.35) }
}

// A long shape that's pointed at both ends.
fn sliver(from: Vector, drop: F64, lean: F64) -> List<Vector> {
  edge = descent(from, from.y + drop, lean)
  var outline = copy edge
  for index, place in reverse edge {
    share = F64(index) / F64(edge.size - 1)
    bulge = share * (1.0 - share) * (1.0 + roughness(place.y / 14.0, from.x))
    outline.push(place + Vector(drop * 0.55 * bulge, 0.0))
  }

  outline
}

fn seed_of(place: Vector) -> Int {
  (place.x * 997.0 + place.y).abs().to_int_clamped(0, 10_000_000)
}
