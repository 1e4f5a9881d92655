// Arrows, and the wind that they wish for before any rock gets in its way.
import json { Json }
import ./bare { air_at, are_joined, is_first_in_air, is_in_air }
import ./blend { Pull, Strength, blended, max_nearness }
import ./grid { Cell, Cells }
import ./point { Point }
import ./rock { Pixels }
import ./stroke { KeptStroke }
import ./vector { Vector }

// A leg spans several of a stroke's points, which evens out the shake of a hand.
const points_per_leg = 4

// At this distance an arrow counts for a quarter of what it does close up.
const influence_radius = 70.0

pub data Arrow { strength: Strength, points: KeptStroke }
pub Arrow is Json

// A short, straight piece of an arrow.
pub data Leg { from: Vector, heading: Vector, length: F64 }

pub fn Leg.to(self) -> Vector { @from + @heading * @length }

// The part of an arrow that lies in one stretch of air.
pub data Course { strength: Strength, legs: List<Leg> } where not legs.is_empty()

// An arrow from the point where it first touches air, and the open cell that's nearest to that. It
// blows only in that air, so an arrow that's drawn right across a sealed hollow doesn't stir it.
pub data Gust { strength: Strength, points: KeptStroke, source: Cell }

// This is none if the arrow is buried in rock. Its very tip doesn't count, since it has no length.
pub fn Arrow.gust(self, rock: Pixels, solid: Cells) -> Gust? {
  claim if result is some(gust) { is_gust_of(gust, self, rock, solid) }
  claim if result is none {
    every at in 0..@points.size - 1 { not is_in_air(@points[at], rock, solid) }
  }

  for at in 0..@points.size - 1 {
    source = air_at(@points[at], rock, solid) else continue
    return Gust { strength: @strength, points: @points[at..], source }
  }

  none
}

pub spec fn is_gust_of(gust: Gust, arrow: Arrow, rock: Pixels, solid: Cells) -> Bool {
  start = arrow.points.size - gust.points.size
  is_first_in_air(arrow.points, start, rock, solid)
    and gust.points == arrow.points[start..]
    and gust.strength == arrow.strength
    and not solid.has(gust.source)
    and any open: Point {
      open.cell() == gust.source and are_joined(arrow.points[start], open, rock)
    }
}

pub fn gusts_of(arrows: [Arrow], rock: Pixels, solid: Cells) -> List<Gust> {
  claim every gust in result {
    any arrow in arrows { is_gust_of(gust, arrow, rock, solid) }
  }

  claim every arrow in arrows {
    if arrow.gust(rock, solid) is some(gust) { result.has(gust) }
  }

  arrows.filter_map(arrow => arrow.gust(rock, solid))
}

// `air` is the stretch that holds the source. The first leg is in it, even if it starts in a nook.
pub fn Gust.course_in(self, air: Cells) -> Course? {
  var legs = List<Leg>()
  for index in 0..@points.size - 1 by points_per_leg {
    (from, to) = (@points[index], @points[min(index + points_per_leg, @points.size - 1)])
    if from == to or (index > 0 and not air.has(from.cell())) { continue }
    span = to.vector() - from.vector()
    legs.push(Leg { from: from.vector(), heading: span.unit(), length: span.length() })
  }

  if legs.is_empty() { none } else { Course { strength: @strength, legs } }
}

fn heading_of(pull: Pull) -> Vector { Vector(F64(pull.x), F64(pull.y)).unit() }

// The legs only settle which way the arrow pulls. It counts as much as the nearest of them does, so
// it gains nothing by having more.
fn Course.pull_at(self, place: Vector) -> Pull {
  claim result.strength == @strength

  var headings = Vector {}, total = 0.0, nearest = 0.0
  for leg in @legs {
    nearness = leg.nearness_to(place)
    headings += leg.heading * nearness
    total += nearness
    nearest = max(nearest, nearness)
  }

  heading = headings / total
  Pull {
    x: hundredths(heading.x),
    y: hundredths(heading.y),
    strength: @strength,
    nearness: (nearest * F64(max_nearness)).to_int_clamped(1, max_nearness),
  }
}

fn hundredths(part: F64) -> Int { (part * 100.0).round().to_int_clamped(-100, 100) }

// This is 1 anywhere on the leg, and falls toward 0 away from it.
fn Leg.nearness_to(self, place: Vector) -> F64 {
  offset = place - @from
  away = offset - @heading * offset.dot(@heading).clamp(0.0, @length)
  near = influence_radius * influence_radius
  share = near / (near + away.dot(away))
  share * share
}

pub data Wish {
  wind: Vector = Vector {},
  // This is 1 on an arrow, and falls toward 0 away from them all.
  insistence: F64 = 0.0,
  // This is 1 where an arrow that's just as near meets the nearest one head on. It's less for one
  // that's farther off or aslant, and 0 if none points against it.
  opposition: F64 = 0.0,
}

// Every arrow has one say everywhere, so a single arrow moves the whole sky.
pub fn wish_at(place: Vector, courses: [Course]) -> Wish {
  claim if not courses.is_empty() {
    all = courses.map(course => course.pull_at(place))
    identical(result.wind, Vector(F64(blended(all, :across)), F64(blended(all, :down))))
  }

  pulls = courses.map(course => course.pull_at(place))
  nearest = pulls.max_by(pull => pull.nearness) else return Wish {}
  var opposition = 0.0
  for pull in pulls {
    against = -heading_of(pull).dot(heading_of(nearest))
    opposition = max(opposition, against * F64(pull.nearness) / F64(nearest.nearness))
  }

  Wish {
    wind: Vector(F64(blended(pulls, :across)), F64(blended(pulls, :down))),
    insistence: F64(nearest.nearness) / F64(max_nearness),
    opposition,
  }
}
