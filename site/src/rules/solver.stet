// Solves for the flow that follows the arrows as closely as the rock allows. Each stretch of air is
// solved by itself, with just its own arrows.
import ./air { air_around, is_sealed }
import ./arrow { Arrow, Course }
import ./contours { levels_for }
import ./flow { Basin, Flow }
import ./grid { Cell, Cells }

pub fn solve(solid: Cells, arrows: [Arrow]) -> Flow {
  claim identical(result.solid, solid)

  // A sealed hollow is perfectly still, unless an arrow starts inside it.
  claim every hollow: Cells {
    if is_sealed(hollow, solid) and not starts_in(hollow, arrows, solid) {
      every cell: Cell {
        if hollow.has(cell) { result.is_still(cell) }
      }
    }
  }

  var flow = Flow.still(solid)
  var solved = List<Cells>()
  for arrow in arrows {
    source = arrow.source(solid) else continue
    if solved.any(air => air.has(source)) { continue }
    basin = Basin(air_around(source, solid))
    flow.stir(basin, levels_for(basin.groups, courses_in(basin.air, arrows, solid)))
    solved.push(basin.air)
  }

  flow
}

pub spec fn starts_in(hollow: Cells, arrows: [Arrow], solid: Cells) -> Bool {
  any arrow in arrows { arrow.source(solid) is some(source) and hollow.has(source) }
}

fn courses_in(air: Cells, arrows: [Arrow], solid: Cells) -> List<Course> {
  own = arrows.filter(arrow => arrow.source(solid) is some(source) and air.has(source))
  own.filter_map(arrow => arrow.course_in(air))
}
