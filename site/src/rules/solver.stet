// Solves for the flow that follows the arrows as closely as the rock allows.
import ./air { air_around, is_sealed }
import ./arrow { Arrow, Leg, Wish, wish_at }
import ./fit { Link, best_levels }
import ./flow { Basin, Flow, Levels }
import ./grid { Cell, Cells, cell_size, columns, corner, corner_count, rows }
import ./vector { Vector }

// Air that blows across an arrow costs this much more than any other miss. Its speed along the
// arrow is held more loosely, so that it still quickens where an arrow runs through a gap.
const arrow_emphasis = 12.0

// The picture's edge stands for this many more cells of sky beyond it. Without them, air would
// sooner leak out of the picture than squeeze through a pass.
const edge_emphasis = 60.0

// Far from every arrow the wish is only a guess, so the flow gives way there first.
const open_sky_weight = 0.4

pub fn solve(solid: Cells, arrows: [Arrow]) -> Flow {
  claim identical(result.solid, solid)

  // A sealed hollow is perfectly still, unless an arrow starts inside it.
  claim every hollow: Cells {
    if is_sealed(hollow, solid) and not starts_in(hollow, arrows, solid) {
      every cell: Cell {
        if hollow.has(cell) { result.is_still(cell) }
      }
    }
  }

  var flow = Flow.still(solid)
  var solved = List<Cells>()
  for arrow in arrows {
    invariant identical(flow.solid, solid)
    invariant every hollow: Cells {
      if is_sealed(hollow, solid) and not starts_in(hollow, arrows, solid) {
        every cell: Cell {
          if hollow.has(cell) { flow.is_still(cell) }
        }
      }
    }

    source = arrow.source(solid) else continue
    if solved.any(air => air.has(source)) { continue }
    basin = Basin(air_around(source, solid))
    flow.stir(basin, levels_for(basin, legs_in(basin.air, arrows, solid)))
    solved.push(basin.air)
  }

  flow
}

pub spec fn starts_in(hollow: Cells, arrows: [Arrow], solid: Cells) -> Bool {
  any arrow in arrows { arrow.source(solid) is some(source) and hollow.has(source) }
}

fn legs_in(air: Cells, arrows: [Arrow], solid: Cells) -> List<Leg> {
  own = arrows.filter(arrow => arrow.source(solid) is some(source) and air.has(source))
  own.flat_map(arrow => arrow.legs_in(air))
}

// A corner of the grid, and the wind that's wished for there.
data Post { group: Size, place: Vector, wish: Wish }

fn levels_for(basin: Basin, legs: [Leg]) -> Levels {
  var posts = List<Post>()
  for row in 0..=rows {
    for column in 0..=columns {
      place = Vector(F64(column * cell_size), F64(row * cell_size))
      posts.push(Post {
        group: basin.groups[corner(column, row)],
        place,
        wish: wish_at(place, legs),
      })
    }
  }

  var links = grid_links(posts)
  for leg in legs {
    links.push(link(posts[nearest_corner(leg.from)], posts[nearest_corner(leg.to)], arrow_emphasis))
  }

  links.retain(it => it.from != it.to)
  best_levels(links, corner_count)
    .map(level => i32(level.round().to_int() else panic("the fit diverged")))
}

fn grid_links(posts: [Post]) -> List<Link> {
  var links = List<Link>()
  for row in 0..=rows {
    for column in 0..=columns {
      post = posts[corner(column, row)]
      if column < columns {
        links.push(link(post, posts[corner(column + 1, row)], emphasis_of(row, rows)))
      }

      if row < rows {
        links.push(link(post, posts[corner(column, row + 1)], emphasis_of(column, columns)))
      }
    }
  }

  links
}

fn emphasis_of(grid_line: Int, last_line: Int) -> F64 {
  if 0 < grid_line < last_line { 1.0 } else { edge_emphasis }
}

// Asks for as much air to pass between two posts as the wished-for wind would carry.
fn link(from: Post, to: Post, emphasis: F64) -> Link {
  span = (to.place - from.place) / F64(cell_size)
  wind = (from.wish.wind + to.wish.wind) / 2.0
  weight = emphasis * (open_sky_weight + (from.wish.insistence + to.wish.insistence) / 2.0)
  Link { from: from.group, to: to.group, rise: wind.x * span.y - wind.y * span.x, weight }
}

fn nearest_corner(place: Vector) -> Size {
  cells = place / F64(cell_size)
  corner(cells.x.round().to_int_clamped(0, columns), cells.y.round().to_int_clamped(0, rows))
}
