// Draws the marks. What's drawn depends on the frame's number and on nothing else that changes.
import browser
import ../rules/cover { Cover }
import ../rules/cycle { Frame }
import ../rules/grain { scatter, wander }
import ../rules/sky { Mark, Sky }
import ../rules/streak { Knot, streak_along }
import ./colors { Color, css }
import ./pen { Pen }
import ./puffs { Puffs, eased }

// One mark in this many also trails a fine streak, which shows the wind's line and speed.
const streak_rarity = 5
const streak_breadth = 1.3

pub fn draw_puffs(pen: Pen, marks: [Mark], cover: Cover, frame: Frame, puffs: Puffs) {
  for mark in marks {
    thickness = F64(mark.thickness(cover)) / 100.0
    if thickness == 0.0 { continue }
    radius = min(scatter(mark.id, 2, 30.0, 46.0) + 10.0 * thickness, F64(mark.room))
    pen.global_alpha = min(thickness * 1.5, 1.0) * visibility(mark, frame)
    puffs.stamp(pen, look_of(mark, frame), shade_on(mark, cover), mark.spot(frame).vector(), radius)
  }

  pen.global_alpha = 1
}

// A cloud is darker on its underside, and rolls in broad swells of light and shade.
fn shade_on(mark: Mark, cover: Cover) -> F64 {
  (column, row) = mark.patch()
  var overhang = 0
  for away in 1..=3 {
    overhang += cover.at(column - 1, row - away) - cover.at(column, row + away)
  }

  0.32 + F64(overhang) / 380.0 + 0.36 * wander(F64(column) / 6.0, F64(row) / 1.7)
}

pub fn draw_streaks(pen: Pen, sky: Sky, cover: Cover, frame: Frame, color: Color) {
  pen.fill_style = css(color)
  for mark in sky.marks {
    if mark.id % streak_rarity != 0 { continue }
    thickness = F64(mark.thickness(cover)) / 100.0
    if thickness == 0.0 { continue }
    pen.global_alpha = min(0.3 + thickness, 0.7) * visibility(mark, frame)
    draw_streak(pen, streak_along(mark.track, mark.cycle().age(frame), sky.solid))
  }

  pen.global_alpha = 1
}

// A hair that's pointed at both ends.
fn draw_streak(pen: Pen, knots: [Knot]) {
  along = (knots[knots.size - 1].spot.vector() - knots[0].spot.vector()).unit()
  pen.begin_path()
  for knot in knots {
    place = knot.spot.vector()
    pen.line_to(place.x, place.y)
  }

  for knot in reverse knots {
    place = knot.spot.vector()
    breadth = streak_breadth * 4.0 * knot.share * (1.0 - knot.share)
    pen.line_to(place.x - along.y * breadth, place.y + along.x * breadth)
  }

  pen.fill()
}

// A mark that has no wind isn't renewed, so that a sheltered cloud is perfectly still.
fn visibility(mark: Mark, frame: Frame) -> F64 {
  if mark.is_at_rest() { 0.6 } else { eased(F64(mark.cycle().presence(frame)) / 800.0) }
}

fn look_of(mark: Mark, frame: Frame) -> Size {
  if mark.is_at_rest() { mark.id } else { mark.id + mark.cycle().generation(frame) * 3 }
}
