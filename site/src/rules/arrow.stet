// Arrows, and the wind that they wish for before any rock gets in its way.
import json { Json }
import ./blend { Blend, Nearness, Pull, Strength, max_nearness }
import ./grid { Cell, Cells }
import ./stroke { Stroke }
import ./vector { Vector }

// A leg spans several of a stroke's points, which evens out the shake of a hand.
const points_per_leg = 4

// At this distance a leg counts for a quarter of what it does close up.
const influence_radius = 70.0

pub data Arrow { strength: Strength, points: Stroke }
pub Arrow is Json

// A short, straight piece of an arrow.
pub data Leg { from: Vector, to: Vector, pull: Pull }

// Where the arrow first touches air, or none if it's all on rock. It blows only in that air, so an
// arrow that's drawn right across a sealed hollow doesn't stir it.
pub fn Arrow.source(self, solid: Cells) -> Cell? {
  claim if result is some(cell) { not solid.has(cell) }
  claim if not solid.has(@points[0].cell()) { result == @points[0].cell() }

  (try @points.first_where(point => not solid.has(point.cell()))).cell()
}

pub fn Arrow.legs_in(self, air: Cells) -> List<Leg> {
  var legs = List<Leg>()
  for index in 0..@points.size - 1 by points_per_leg {
    (from, to) = (@points[index], @points[min(index + points_per_leg, @points.size - 1)])
    if from == to or not air.has(from.cell()) { continue }
    heading = (to.vector() - from.vector()).unit()
    pull = Pull { x: hundredths(heading.x), y: hundredths(heading.y), strength: @strength }
    legs.push(Leg { from: from.vector(), to: to.vector(), pull })
  }

  legs
}

fn hundredths(part: F64) -> Int { (part * 100.0).round().to_int_clamped(-100, 100) }

// `insistence` is 1 on an arrow, and falls toward 0 away from them all.
pub data Wish { wind: Vector, insistence: F64 }

// Every leg has a say everywhere, so a single arrow moves the whole sky.
pub fn wish_at(place: Vector, legs: [Leg]) -> Wish {
  var blend = Blend(), nearest = 0
  for leg in legs {
    nearness = leg.nearness_to(place)
    blend = blend.plus(leg.pull, nearness)
    nearest = max(nearest, nearness)
  }

  (x, y) = blend.wind()
  Wish { wind: Vector(F64(x), F64(y)), insistence: F64(nearest) / F64(max_nearness) }
}

fn Leg.nearness_to(self, place: Vector) -> Nearness {
  away = ((@from + @to) / 2.0 - place) / influence_radius
  spread = 1.0 + away.x * away.x + away.y * away.y
  (F64(max_nearness) / (spread * spread)).to_int_clamped(1, max_nearness)
}
