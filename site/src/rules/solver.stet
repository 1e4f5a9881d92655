// Solves for the flow that follows the arrows as closely as the rock allows. Each stretch of air is
// solved by itself, with just its own arrows.
import ./air { a_cell_is_in_one_stretch, air_around, is_sealed, is_stretch }
import ./arrow { Gust }
import ./contours { levels_for }
import ./flow { Basin, Flow, Levels }
import ./grid { Cell, Cells }

pub fn solve(solid: Cells, gusts: [Gust]) -> Flow {
  require every gust in gusts { not solid.has(gust.source) }

  claim identical(result.solid, solid)

  // A sealed hollow is perfectly still, unless an arrow starts inside it.
  claim every hollow: Cells {
    if is_sealed(hollow, solid) and not starts_in(hollow, gusts) {
      every cell: Cell {
        if hollow.has(cell) { result.is_still(cell) }
      }
    }
  }

  claim is_solution(result, solid, gusts)

  var flow = Flow.still(solid)
  var solved = List<Cells>()
  for done, gust in gusts {
    invariant identical(flow.solid, solid)
    invariant every air in solved { is_blown(air, gusts, solid) }
    invariant every air in solved { is_fitted(flow, air, gusts_in(air, gusts)) }
    invariant every cell: Cell {
      flow.is_still(cell) or any air in solved { air.has(cell) }
    }

    invariant every earlier in gusts[..done] {
      any air in solved { air.has(earlier.source) }
    }

    if solved.any(air => air.has(gust.source)) { continue }
    basin = Basin(air_around(gust.source, solid))
    prove every air in solved {
      every cell: Cell { not (air.has(cell) and basin.air.has(cell)) }
    }

    flow.stir(basin, fitted(basin, gusts_in(basin.air, gusts)))
    prove is_fitted(flow, basin.air, gusts_in(basin.air, gusts))
    solved.push(basin.air)
  }

  // Every stretch in which an arrow starts has been solved.
  prove every air: Cells {
    if is_blown(air, gusts, solid) {
      any other in solved { identical(air, other) }
    }
  } by {
    prove every other in solved {
      every cell: Cell {
        if air.has(cell) and other.has(cell) { identical(air, other) }
      }
    } by {
      a_cell_is_in_one_stretch(cell, air, other, solid)
    }
  }

  flow
}

pub spec fn starts_in(hollow: Cells, gusts: [Gust]) -> Bool {
  any gust in gusts { hollow.has(gust.source) }
}

// Air in which arrows start has just the wind that's fitted to those, and no other air has any.
pub spec fn is_solution(flow: Flow, solid: Cells, gusts: [Gust]) -> Bool {
  identical(flow.solid, solid)
    and (every air: Cells {
      if is_blown(air, gusts, solid) { is_fitted(flow, air, gusts_in(air, gusts)) }
    })
    and every cell: Cell {
      flow.is_still(cell) or any air: Cells { air.has(cell) and is_blown(air, gusts, solid) }
    }
}

spec fn is_blown(air: Cells, gusts: [Gust], solid: Cells) -> Bool {
  is_stretch(air, solid) and starts_in(air, gusts)
}

spec fn is_fitted(flow: Flow, air: Cells, gusts: [Gust]) -> Bool {
  Basin(air) returns _ and fitted(Basin(air), gusts) returns _ and every cell: Cell {
    if air.has(cell) {
      flow.crossings(cell) == Basin(air).crossings(fitted(Basin(air), gusts), cell)
    }
  }
}

pub fn gusts_in(air: Cells, gusts: [Gust]) -> List<Gust> {
  claim result.is_empty() == not starts_in(air, gusts)

  gusts.filter(gust => air.has(gust.source))
}

fn fitted(basin: Basin, gusts: [Gust]) -> Levels {
  levels_for(basin.groups, gusts.filter_map(gust => gust.course_in(basin.air)))
}

// Whatever is drawn or erased outside a sealed hollow, the wind inside it stays exactly the same.
pub proof fn a_hollow_feels_only_its_own_arrows(
  hollow: Cells,
  solid: Cells,
  gusts: [Gust],
  flow: Flow,
  other_gusts: [Gust],
  other_flow: Flow,
) {
  require is_solution(flow, solid, gusts), is_solution(other_flow, solid, other_gusts)
  require is_sealed(hollow, solid)
  require gusts_in(hollow, gusts) == gusts_in(hollow, other_gusts)

  claim every cell: Cell {
    if hollow.has(cell) { flow.crossings(cell) == other_flow.crossings(cell) }
  }

  prove every air: Cells {
    every cell: Cell {
      if is_stretch(air, solid) and air.has(cell) and hollow.has(cell) {
        identical(gusts_in(air, gusts), gusts_in(air, other_gusts))
      }
    }
  } by {
    only_inner_arrows_count(air, hollow, gusts)
    only_inner_arrows_count(air, hollow, other_gusts)
  }
}

proof fn only_inner_arrows_count(air: Cells, hollow: Cells, gusts: [Gust]) {
  require every cell: Cell {
    if air.has(cell) { hollow.has(cell) }
  }

  claim identical(gusts_in(air, gusts), gusts_in(air, gusts_in(hollow, gusts)))

  if gusts.size > 0 {
    only_inner_arrows_count(air, hollow, gusts[..gusts.size - 1])
  }
}
