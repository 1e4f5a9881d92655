// The line of a streak, which lies along half of a mark's track.
import ./grid { Cell, Cells }
import ./spot { Spot, is_between, is_clear_between }
import ./track { Track, avoids_rock }

const segments = 8

// A corner of the line, and how far along the line it is, from 0 to 1.
pub data Knot { spot: Spot, share: F64 }

pub spec fn stays_clear(knots: [Knot], solid: Cells) -> Bool {
  every i in 1..knots.size { is_clear_between(knots[i - 1].spot, knots[i].spot, solid) }
}

// A few long segments are quick to draw, but would cut through the corner of a rock that the mark
// goes round. So beside rock, the line follows the track frame by frame.
pub fn streak_along(track: Track, middle_age: Size, solid: Cells) -> List<Knot> {
  proved require avoids_rock(track.spots, solid)
  require middle_age < track.life

  claim result.size > segments
  claim stays_clear(result, solid)

  (tail, span) = (middle_age - track.life / 4, track.life / 2)
  var age = tail
  var knots: List<Knot> = [Knot { spot: spot_at(track, tail), share: 0.0 }]
  for segment in 1..=segments {
    invariant knots.size >= segment and knots[knots.size - 1].spot == spot_at(track, age)
    invariant age == tail + (segment - 1) * span / segments

    end = tail + segment * span / segments
    stride = if is_open_between(spot_at(track, age), spot_at(track, end), solid) {
      end - age
    } else {
      1
    }

    spec start = age
    while age < end {
      invariant stays_clear(knots, solid) and knots[knots.size - 1].spot == spot_at(track, age)
      invariant start <= age <= end and (stride == 1 or age == start or age == end)
      invariant knots.size >= segment + min(age - start, 1)

      prove is_clear_between(spot_at(track, age), spot_at(track, age + 1), solid) by {
        proof one_frame_is_clear(track, age, solid)
      }

      age += stride
      knots.push(Knot { spot: spot_at(track, age), share: F64(age - tail) / F64(span) })
    }
  }

  knots
}

// A streak reaches past the ends of a young or an old mark's track, and is bunched up there.
fn spot_at(track: Track, age: Int) -> Spot { track.spots[age.clamp(0, track.life - 1)] }

proof fn one_frame_is_clear(track: Track, age: Int, solid: Cells) {
  require avoids_rock(track.spots, solid), age.abs() < 1000

  claim is_clear_between(spot_at(track, age), spot_at(track, age + 1), solid)
}

fn is_open_between(a: Spot, b: Spot, solid: Cells) -> Bool {
  claim if result { is_clear_between(a, b, solid) }

  first = Spot { x: min(a.x, b.x), y: min(a.y, b.y) }.cell()
  last = Spot { x: max(a.x, b.x), y: max(a.y, b.y) }.cell()
  prove every spot: Spot {
    if is_between(spot, a, b) { is_in_block(spot.cell(), first, last) }
  }

  is_open_block(first, last, solid)
}

spec fn is_in_block(cell: Cell, first: Cell, last: Cell) -> Bool {
  first.column <= cell.column <= last.column and first.row <= cell.row <= last.row
}

fn is_open_block(first: Cell, last: Cell, solid: Cells) -> Bool {
  claim every cell: Cell {
    if result and is_in_block(cell, first, last) { not solid.has(cell) }
  }

  for column in first.column..last.column + 1 {
    for row in first.row..last.row + 1 {
      if solid.has(Cell(column, row)) { return false }
    }
  }

  true
}
