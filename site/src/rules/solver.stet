// Solves for the flow that follows the arrows as closely as the rock allows. Each stretch of air is
// solved by itself, with just its own arrows.
import ./air { a_cell_is_in_one_stretch, air_around, is_sealed, is_stretch }
import ./arrow { Arrow }
import ./contours { levels_for }
import ./flow { Basin, Flow, Levels }
import ./grid { Cell, Cells }

pub fn solve(solid: Cells, arrows: [Arrow]) -> Flow {
  claim identical(result.solid, solid)

  // A sealed hollow is perfectly still, unless an arrow starts inside it.
  claim every hollow: Cells {
    if is_sealed(hollow, solid) and not starts_in(hollow, arrows, solid) {
      every cell: Cell {
        if hollow.has(cell) { result.is_still(cell) }
      }
    }
  }

  claim is_solution(result, solid, arrows)

  var flow = Flow.still(solid)
  var solved = List<Cells>()
  for done, arrow in arrows {
    invariant identical(flow.solid, solid)
    invariant every air in solved { is_blown(air, arrows, solid) }
    invariant every air in solved { is_fitted(flow, air, arrows_in(air, arrows, solid)) }
    invariant every cell: Cell {
      flow.is_still(cell) or any air in solved { air.has(cell) }
    }

    invariant every earlier in arrows[..done] {
      if earlier.source(solid) is some(source) {
        any air in solved { air.has(source) }
      }
    }

    source = arrow.source(solid) else continue
    if solved.any(air => air.has(source)) { continue }
    basin = Basin(air_around(source, solid))
    prove every air in solved {
      every cell: Cell { not (air.has(cell) and basin.air.has(cell)) }
    }

    flow.stir(basin, fitted(basin, arrows_in(basin.air, arrows, solid)))
    prove is_fitted(flow, basin.air, arrows_in(basin.air, arrows, solid))
    solved.push(basin.air)
  }

  // Every stretch in which an arrow starts has been solved.
  prove every air: Cells {
    if is_blown(air, arrows, solid) {
      any other in solved { identical(air, other) }
    }
  } by {
    prove every other in solved {
      every cell: Cell {
        if air.has(cell) and other.has(cell) { identical(air, other) }
      }
    } by {
      a_cell_is_in_one_stretch(cell, air, other, solid)
    }
  }

  flow
}

pub spec fn starts_in(hollow: Cells, arrows: [Arrow], solid: Cells) -> Bool {
  any arrow in arrows { blows_in(hollow, arrow, solid) }
}

fn blows_in(air: Cells, arrow: Arrow, solid: Cells) -> Bool {
  arrow.source(solid) is some(source) and air.has(source)
}

// Air in which arrows start has just the wind that's fitted to those, and no other air has any.
pub spec fn is_solution(flow: Flow, solid: Cells, arrows: [Arrow]) -> Bool {
  identical(flow.solid, solid)
    and (every air: Cells {
      if is_blown(air, arrows, solid) { is_fitted(flow, air, arrows_in(air, arrows, solid)) }
    })
    and every cell: Cell {
      flow.is_still(cell) or any air: Cells { air.has(cell) and is_blown(air, arrows, solid) }
    }
}

spec fn is_blown(air: Cells, arrows: [Arrow], solid: Cells) -> Bool {
  is_stretch(air, solid) and starts_in(air, arrows, solid)
}

spec fn is_fitted(flow: Flow, air: Cells, arrows: [Arrow]) -> Bool {
  Basin(air) returns _ and fitted(Basin(air), arrows) returns _ and every cell: Cell {
    if air.has(cell) {
      flow.crossings(cell) == Basin(air).crossings(fitted(Basin(air), arrows), cell)
    }
  }
}

pub fn arrows_in(air: Cells, arrows: [Arrow], solid: Cells) -> List<Arrow> {
  claim result.is_empty() == not starts_in(air, arrows, solid)

  arrows.filter(arrow => blows_in(air, arrow, solid))
}

fn fitted(basin: Basin, arrows: [Arrow]) -> Levels {
  levels_for(basin.groups, arrows.filter_map(arrow => arrow.course_in(basin.air)))
}

// Whatever is drawn or erased outside a sealed hollow, the wind inside it stays exactly the same.
pub proof fn a_hollow_feels_only_its_own_arrows(
  hollow: Cells,
  solid: Cells,
  arrows: [Arrow],
  flow: Flow,
  other_arrows: [Arrow],
  other_flow: Flow,
) {
  require is_solution(flow, solid, arrows), is_solution(other_flow, solid, other_arrows)
  require is_sealed(hollow, solid)
  require arrows_in(hollow, arrows, solid) == arrows_in(hollow, other_arrows, solid)

  claim every cell: Cell {
    if hollow.has(cell) { flow.crossings(cell) == other_flow.crossings(cell) }
  }

  prove every air: Cells {
    every cell: Cell {
      if is_stretch(air, solid) and air.has(cell) and hollow.has(cell) {
        identical(arrows_in(air, arrows, solid), arrows_in(air, other_arrows, solid))
      }
    }
  } by {
    only_inner_arrows_count(air, hollow, arrows, solid)
    only_inner_arrows_count(air, hollow, other_arrows, solid)
  }
}

proof fn only_inner_arrows_count(air: Cells, hollow: Cells, arrows: [Arrow], solid: Cells) {
  require every cell: Cell {
    if air.has(cell) { hollow.has(cell) }
  }

  claim identical(
    arrows_in(air, arrows, solid),
    arrows_in(air, arrows_in(hollow, arrows, solid), solid),
  )

  if arrows.size > 0 {
    only_inner_arrows_count(air, hollow, arrows[..arrows.size - 1], solid)
  }
}
