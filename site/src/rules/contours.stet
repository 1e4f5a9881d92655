// Proposes the levels whose contours best follow the arrows. This is the page's heavy arithmetic,
// so it's built as Wasm.
import ./arrow { Course, Wish, wish_at }
import ./fit { Link, best_levels }
import ./grid { Cell, cell_size, columns, corner, corner_count, rows }
import ./point { Point }
import ./vector { Vector }

// Air that blows across an arrow costs this much more than any other miss. Its speed along the
// arrow is held more loosely, so that it still quickens where an arrow runs through a gap.
const arrow_emphasis = 12.0

// The picture's edge stands for this many more cells of sky beyond it. Without them, air would
// sooner leak out of the picture than squeeze through a pass.
const edge_emphasis = 60.0

// Far from every arrow the wish is only a guess, so the flow gives way there first.
const open_sky_weight = 0.4

// Air that blows against the wind around it has to find a way back, and the fit would sooner let
// it be swept along. So a second fit holds the wind this firmly along an arrow that's opposed. It
// goes by the first fit's speed where that's enough, so that the wind still quickens in gaps.
const hold_emphasis = 16.0

// The hold fades out at this insistence, which is 45 pixels from the arrow.
const hold_rim = 0.5

// An arrow gets at least this share of its wish if its opponent is far off. Where they meet head
// on, the wish already allows for both, and it's held in full.
const least_share = 0.5

// An opposed arrow is overrun if its middle gets less than this share of the wish there.
const overrun_share = 0.4

// This is enough for 80 pixels of one arrow to outweigh a weaker one that's as long as the picture.
const rescue_emphasis = 3000.0

// A corner of the grid, and the wind that's wished for there.
data Post { group: Size, place: Vector, wish: Wish }

// Gives a level for each group of corners, where `groups` says which one each corner is in.
export fn levels_for(groups: [Size], courses: [Course]) -> List<i32> {
  posts = posts_for(groups, courses)

  // First, fit the wind to the wish everywhere.
  var links = first_links(posts, courses)
  first_fit = best_levels(links, List.filled(corner_count, 0.0))

  // Then fit it again, with a hold along every arrow that's opposed.
  links.extend(holds(posts, first_fit, post => firmness_if_opposed(post.wish)))
  held_fit = best_levels(links, first_fit)

  // Last, rescue any arrows that are still overrun.
  rescued(courses, posts, links, held_fit)
    .map(level => i32(level.round().to_int() else panic("the fit diverged")))
}

fn posts_for(groups: [Size], courses: [Course]) -> List<Post> {
  var posts = List<Post>()
  for row in 0..=rows {
    for column in 0..=columns {
      place = Vector(F64(column * cell_size), F64(row * cell_size))
      posts.push(Post { group: groups[corner(column, row)], place, wish: wish_at(place, courses) })
    }
  }

  posts
}

// A link for each side of a cell that air can cross, and a heavier one along each leg of an arrow.
fn first_links(posts: [Post], courses: [Course]) -> List<Link> {
  var links = grid_links(posts)
  for leg in courses.flat_map(course => course.legs) {
    links.push(
      link(posts[nearest_corner(leg.from)], posts[nearest_corner(leg.to())], arrow_emphasis)
    )
  }

  links.retain(it => it.from != it.to)
  links
}

// Heavy links for each cell whose top left post is given a firmness.
fn holds(posts: [Post], levels: [F64], firmness_at: fn(Post) -> F64?) -> List<Link> {
  var links = List<Link>()
  for row in 0..rows {
    for column in 0..columns {
      firmness = firmness_at(posts[corner(column, row)]) else continue
      links.extend(hold(posts, Cell(column, row), levels, firmness))
    }
  }

  links
}

fn firmness_if_opposed(wish: Wish) -> F64? {
  if wish.opposition == 0.0 { return none }
  hold_emphasis * try tightness(wish)
}

// A rescue holds the wind along the overrun arrows, wherever the wish goes their way.
fn firmness_to_rescue(overrun: [Course], post: Post) -> F64? {
  own = wish_at(post.place, overrun)
  if own.wind.dot(post.wish.wind) <= 0.0 { return none }
  rescue_emphasis * try tightness(own)
}

// This is 1 on an arrow, falls to 0 at the rim of its hold, and is none from there on.
fn tightness(wish: Wish) -> F64? {
  if wish.insistence <= hold_rim { return none }
  (wish.insistence - hold_rim) / (1.0 - hold_rim)
}

// Asks for the wished-for direction, at the speed that `levels` give or at the cell's share of the
// wish, whichever is more.
fn hold(posts: [Post], cell: Cell, levels: [F64], firmness: F64) -> List<Link> {
  opposition = wish_in(cell, posts).opposition
  sides = open_sides(posts, cell)
  share = max(share_granted(sides, levels), least_share + (1.0 - least_share) * opposition)
  sides.map(side => Link { ..side, rise: side.rise * share, weight: side.weight * firmness })
}

fn wish_in(cell: Cell, posts: [Post]) -> Wish { posts[corner(cell.column, cell.row)].wish }

// A narrow pass has no room for an eddy, so all its air goes one way, and a fit gives that to the
// longer arrow. So arrows that are overrun get another fit, strongest first, in which they're held
// far more firmly. It's kept unless it overruns an arrow that's at least as strong. The weakest
// arrows get none, since they have no others to outrank.
fn rescued(
  courses: [Course],
  posts: [Post],
  take links: List<Link>,
  take levels: List<F64>,
) -> List<F64> {
  strengths = Set.of(courses.map(course => course.strength)).keys().sorted()
  for rank in reverse 1..strengths.size {
    strength = strengths[rank]
    overrun = courses.filter(it => it.strength == strength and is_overrun(it, posts, levels))
    if overrun.is_empty() { continue }
    firmer = links + holds(posts, levels, post => firmness_to_rescue(overrun, post))
    trial = best_levels(firmer, levels)
    spared = courses.filter(it => it.strength >= strength and not is_overrun(it, posts, levels))
    if not spared.any(it => is_overrun(it, posts, trial)) { (links, levels) = (firmer, trial) }
  }

  levels
}

// Whether the wind blows back along the arrow, or an opponent has nearly stilled its middle.
fn is_overrun(course: Course, posts: [Post], levels: [F64]) -> Bool {
  cells = course.legs.map(leg => Point.nearest(leg.from).cell())
  middle = cells[cells.size / 2]
  share_granted(cells.flat_map(cell => open_sides(posts, cell)), levels) < 0.0
    or (wish_in(middle, posts).opposition > 0.0
      and share_granted(open_sides(posts, middle), levels) < overrun_share)
}

// How much of what these links ask for they get. It's negative if the wind blows the other way.
fn share_granted(links: [Link], levels: [F64]) -> F64 {
  asked = links.sum(it => it.rise * it.rise)
  if asked == 0.0 { 0.0 } else { links.sum(it => it.rise * it.stretch(levels)) / asked }
}

// The sides of a cell that air can cross.
fn open_sides(posts: [Post], cell: Cell) -> List<Link> {
  (column, row) = (cell.column, cell.row)
  [
    link_across(posts, column, row),
    link_across(posts, column, row + 1),
    link_down(posts, column, row),
    link_down(posts, column + 1, row),
  ].filter(side => side.from != side.to)
}

fn grid_links(posts: [Post]) -> List<Link> {
  var links = List<Link>()
  for row in 0..=rows {
    for column in 0..=columns {
      if column < columns { links.push(link_across(posts, column, row)) }
      if row < rows { links.push(link_down(posts, column, row)) }
    }
  }

  links
}

fn link_across(posts: [Post], column: Int, row: Int) -> Link {
  link(posts[corner(column, row)], posts[corner(column + 1, row)], emphasis_of(row, rows))
}

fn link_down(posts: [Post], column: Int, row: Int) -> Link {
  link(posts[corner(column, row)], posts[corner(column, row + 1)], emphasis_of(column, columns))
}

fn emphasis_of(grid_line: Int, last_line: Int) -> F64 {
  if 0 < grid_line < last_line { 1.0 } else { edge_emphasis }
}

// Asks for as much air to pass between two posts as the wished-for wind would carry.
fn link(from: Post, to: Post, emphasis: F64) -> Link {
  span = (to.place - from.place) / F64(cell_size)
  wind = (from.wish.wind + to.wish.wind) / 2.0
  weight = emphasis * (open_sky_weight + (from.wish.insistence + to.wish.insistence) / 2.0)
  Link { from: from.group, to: to.group, rise: wind.x * span.y - wind.y * span.x, weight }
}

fn nearest_corner(place: Vector) -> Size {
  cells = place / F64(cell_size)
  corner(cells.x.round().to_int_clamped(0, columns), cells.y.round().to_int_clamped(0, rows))
}
