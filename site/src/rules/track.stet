// The path that one cloud mark takes, from upwind of the spot where it was painted to downwind of
// it. Every mark stays near its home, which is how the painting keeps its composition.
import ./cycle { Life, frame_count, lives, shortest_life }
import ./flow { Flow }
import ./grid { Cells }
import ./spot {
  Heading, Spot, a_step_feels_only_its_hollow, agree_in, is_clear_between, longest_step,
  parts_per_pixel,
}

// How far a mark may stray from its home, across or down.
const reach = 120 * parts_per_pixel

// A spot for each frame of a mark's life.
pub type Track { pub readonly life: Life, pub readonly spots: List<Spot> }
  claim @spots.size == @life

pub spec fn avoids_rock(spots: [Spot], solid: Cells) -> Bool {
  every i in 1..spots.size { is_clear_between(spots[i - 1], spots[i], solid) }
}

// A mark in a faster wind gets a shorter life, so that it goes no farther than a slow one.
pub fn Track.through(home: Spot, flow: Flow) -> Track {
  proved require not flow.solid.has(home.cell())

  claim avoids_rock(result.spots, flow.solid)
  claim result.spots[result.life / 2] == home
  claim every spot in result.spots { spot.is_within(120 * parts_per_pixel, home) }
  claim if flow.is_still(home.cell()) {
    every spot in result.spots { spot == home }
  }

  // It's carried from home by the wind at every frame, and is traced back against it.
  claim every age in result.life / 2 + 1..result.life {
    is_step(result.spots[age - 1], result.spots[age], flow, :downwind)
  }

  claim every age in 0..result.life / 2 {
    is_step(result.spots[age + 1], result.spots[age], flow, :upwind)
  }

  joined(drift(home, flow, :upwind), drift(home, flow, :downwind))
}

pub spec fn is_step(from: Spot, to: Spot, flow: Flow, heading: Heading) -> Bool {
  not flow.solid.has(from.cell())
    and from.carried(flow, heading) returns _
    and to == from.carried(flow, heading)
}

fn joined(behind: [Spot], ahead: [Spot]) -> Track {
  life = lives.first_where(it => it / 2 < min(behind.size, ahead.size))
    else panic("even the fastest mark takes half of the shortest life to get out of reach")
  half = life / 2
  spots =
    List.filled_by(life, age => if age < half { behind[half - age] } else { ahead[age - half] })
  Track { life, spots }
}

// Follows the wind from `home` for half a loop, or until the next step would be out of reach.
fn drift(home: Spot, flow: Flow, heading: Heading) -> List<Spot> {
  proved require not flow.solid.has(home.cell())

  claim result.size > shortest_life / 2 and result[0] == home
  claim every i in 1..result.size { is_step(result[i - 1], result[i], flow, heading) }
  claim result.size <= frame_count / 2 + 1
  claim result.size > frame_count / 2 or any next: Spot {
    is_step(result[result.size - 1], next, flow, heading) and not next.is_within(reach, home)
  }

  claim avoids_rock(result, flow.solid)
  claim every spot in result { spot.is_within(reach, home) }
  claim if flow.is_still(home.cell()) {
    every spot in result { spot == home }
  }

  var spots: List<Spot> = [home]
  var here = home
  for steps in 0..frame_count / 2 {
    invariant spots.size == steps + 1 and spots[0] == home and spots[steps] == here
    invariant here.is_within(steps * longest_step, home) and not flow.solid.has(here.cell())

    here = here.carried(flow, heading)
    if not here.is_within(reach, home) { break }
    spots.push(here)
  }

  spots
}

// A mark in a sealed hollow takes the same track, whatever the wind is outside.
pub proof fn a_track_feels_only_its_hollow(home: Spot, hollow: Cells, a: Flow, b: Flow) {
  require agree_in(hollow, a, b), hollow.has(home.cell()), not a.solid.has(home.cell())
  require home.x.abs() < 1 << 30, home.y.abs() < 1 << 30
  require Track.through(home, a) returns _, Track.through(home, b) returns _

  claim identical(Track.through(home, a), Track.through(home, b))

  // The first half of a track is traced upwind.
  a_drift_feels_only_its_hollow(home, :upwind, hollow, a, b)

  // The second half is carried downwind.
  a_drift_feels_only_its_hollow(home, :downwind, hollow, a, b)
}

proof fn a_drift_feels_only_its_hollow(
  home: Spot,
  heading: Heading,
  hollow: Cells,
  a: Flow,
  b: Flow,
) {
  require agree_in(hollow, a, b), hollow.has(home.cell()), not a.solid.has(home.cell())
  require home.x.abs() < 1 << 30, home.y.abs() < 1 << 30
  require drift(home, a, heading) returns _, drift(home, b, heading) returns _

  spec (first, second) = (drift(home, a, heading), drift(home, b, heading))
  claim identical(first, second)

  spec shared = min(first.size, second.size)
  prove every i in 0..shared { first[i] == second[i] and hollow.has(first[i].cell()) } by {
    if i > 0 {
      a_step_feels_only_its_hollow(first[i - 1], heading, hollow, a, b)
    }
  }

  if first.size != second.size {
    a_step_feels_only_its_hollow(first[shared - 1], heading, hollow, a, b)
  }

  prove first.size == second.size
}
