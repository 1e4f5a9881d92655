// The path that one cloud mark takes, from upwind of the spot where it was painted to downwind of
// it. Every mark stays near its home, which is how the painting keeps its composition.
import ./cycle { Life, frame_count, lives, shortest_life }
import ./flow { Flow }
import ./grid { Cells }
import ./spot { Heading, Spot, is_clear_between, longest_step, parts_per_pixel }

// How far a mark may stray from its home, across or down.
const reach = 120 * parts_per_pixel

// A spot for each frame of a mark's life.
pub type Track { pub readonly life: Life, pub readonly spots: List<Spot> }
  claim @spots.size == @life

pub spec fn avoids_rock(spots: [Spot], solid: Cells) -> Bool {
  every i in 1..spots.size { is_clear_between(spots[i - 1], spots[i], solid) }
}

// A mark in a faster wind gets a shorter life, so that it goes no farther than a slow one.
pub fn Track.through(home: Spot, flow: Flow) -> Track {
  proved require not flow.solid.has(home.cell())

  claim avoids_rock(result.spots, flow.solid)
  claim result.spots[result.life / 2] == home
  claim every spot in result.spots { spot.is_within(120 * parts_per_pixel, home) }
  claim if flow.is_still(home.cell()) {
    every spot in result.spots { spot == home }
  }

  behind = drift(home, flow, :upwind)
  ahead = drift(home, flow, :downwind)
  life = lives.first_where(it => it / 2 < min(behind.size, ahead.size))
    else panic("even the fastest mark takes half of the shortest life to get out of reach")
  half = life / 2
  spots =
    List.filled_by(life, age => if age < half { behind[half - age] } else { ahead[age - half] })
  Track { life, spots }
}

// Follows the wind from `home` for half a loop, or until the next step would be out of reach.
fn drift(home: Spot, flow: Flow, heading: Heading) -> List<Spot> {
  proved require not flow.solid.has(home.cell())

  claim result.size > shortest_life / 2 and result[0] == home
  claim avoids_rock(result, flow.solid)
  claim every spot in result { spot.is_within(reach, home) }
  claim if flow.is_still(home.cell()) {
    every spot in result { spot == home }
  }

  var spots: List<Spot> = [home]
  var here = home
  for steps in 0..frame_count / 2 {
    invariant spots.size == steps + 1 and spots[0] == home and spots[steps] == here
    invariant here.is_within(steps * longest_step, home) and not flow.solid.has(here.cell())

    here = here.carried(flow, heading)
    if not here.is_within(reach, home) { break }
    spots.push(here)
  }

  spots
}
