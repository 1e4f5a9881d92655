// Proposes the levels whose contours best follow the arrows. This is the page's heavy arithmetic,
// so it's built as Wasm.
import ./arrow { Course, Wish, wish_at }
import ./fit { Link, best_levels }
import ./grid { cell_size, columns, corner, corner_count, rows }
import ./vector { Vector }

// Air that blows across an arrow costs this much more than any other miss. Its speed along the
// arrow is held more loosely, so that it still quickens where an arrow runs through a gap.
const arrow_emphasis = 12.0

// The picture's edge stands for this many more cells of sky beyond it. Without them, air would
// sooner leak out of the picture than squeeze through a pass.
const edge_emphasis = 60.0

// Far from every arrow the wish is only a guess, so the flow gives way there first.
const open_sky_weight = 0.4

// A corner of the grid, and the wind that's wished for there.
data Post { group: Size, place: Vector, wish: Wish }

// Gives a level for each group of corners, where `groups` says which one each corner is in.
export fn levels_for(groups: [Size], courses: [Course]) -> List<i32> {
  var posts = List<Post>()
  for row in 0..=rows {
    for column in 0..=columns {
      place = Vector(F64(column * cell_size), F64(row * cell_size))
      posts.push(Post { group: groups[corner(column, row)], place, wish: wish_at(place, courses) })
    }
  }

  var links = grid_links(posts)
  for leg in courses.flat_map(course => course.legs) {
    links.push(
      link(posts[nearest_corner(leg.from)], posts[nearest_corner(leg.to())], arrow_emphasis)
    )
  }

  links.retain(it => it.from != it.to)
  best_levels(links, corner_count)
    .map(level => i32(level.round().to_int() else panic("the fit diverged")))
}

fn grid_links(posts: [Post]) -> List<Link> {
  var links = List<Link>()
  for row in 0..=rows {
    for column in 0..=columns {
      post = posts[corner(column, row)]
      if column < columns {
        links.push(link(post, posts[corner(column + 1, row)], emphasis_of(row, rows)))
      }

      if row < rows {
        links.push(link(post, posts[corner(column, row + 1)], emphasis_of(column, columns)))
      }
    }
  }

  links
}

fn emphasis_of(grid_line: Int, last_line: Int) -> F64 {
  if 0 < grid_line < last_line { 1.0 } else { edge_emphasis }
}

// Asks for as much air to pass between two posts as the wished-for wind would carry.
fn link(from: Post, to: Post, emphasis: F64) -> Link {
  span = (to.place - from.place) / F64(cell_size)
  wind = (from.wish.wind + to.wish.wind) / 2.0
  weight = emphasis * (open_sky_weight + (from.wish.insistence + to.wish.insistence) / 2.0)
  Link { from: from.group, to: to.group, rise: wind.x * span.y - wind.y * span.x, weight }
}

fn nearest_corner(place: Vector) -> Size {
  cells = place / F64(cell_size)
  corner(cells.x.round().to_int_clamped(0, columns), cells.y.round().to_int_clamped(0, rows))
}
