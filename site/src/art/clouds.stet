// Draws the marks. What's drawn depends on the frame's number and on nothing else that changes.
import browser
import ../rules/cover { Cover }
import ../rules/cycle { Frame }
import ../rules/grain { scatter, wander }
import ../rules/sky { Mark }
import ./colors { Color, css }
import ./pen { Pen }
import ./puffs { Puffs, eased }

// One mark in this many also trails a fine streak, which shows the wind's line and speed.
const streak_rarity = 5
const streak_segments = 8
const streak_breadth = 1.3

pub fn draw_puffs(pen: Pen, marks: [Mark], cover: Cover, frame: Frame, puffs: Puffs) {
  for mark in marks {
    thickness = F64(mark.thickness(cover)) / 100.0
    if thickness == 0.0 { continue }
    radius = min(scatter(mark.id, 2, 30.0, 46.0) + 10.0 * thickness, F64(mark.room))
    pen.global_alpha = min(thickness * 1.5, 1.0) * visibility(mark, frame)
    puffs.stamp(pen, look_of(mark, frame), shade_on(mark, cover), mark.spot(frame).vector(), radius)
  }

  pen.global_alpha = 1
}

// A cloud is darker on its underside, and rolls in broad swells of light and shade.
fn shade_on(mark: Mark, cover: Cover) -> F64 {
  (column, row) = mark.patch()
  var overhang = 0
  for away in 1..=3 {
    overhang += cover.at(column - 1, row - away) - cover.at(column, row + away)
  }

  0.32 + F64(overhang) / 380.0 + 0.36 * wander(F64(column) / 6.0, F64(row) / 1.7)
}

pub fn draw_streaks(pen: Pen, marks: [Mark], cover: Cover, frame: Frame, color: Color) {
  pen.fill_style = css(color)
  for mark in marks {
    if mark.id % streak_rarity != 0 { continue }
    thickness = F64(mark.thickness(cover)) / 100.0
    if thickness == 0.0 { continue }
    pen.global_alpha = min(0.3 + thickness, 0.7) * visibility(mark, frame)
    draw_streak(pen, mark, frame)
  }

  pen.global_alpha = 1
}

// A hair that lies along half of the mark's own track, and is pointed at both ends.
fn draw_streak(pen: Pen, mark: Mark, frame: Frame) {
  life = mark.track.life
  tail_age = mark.cycle().age(frame) - life / 4
  line = List.filled_by(streak_segments + 1, step => {
    age = tail_age + step * life / (2 * streak_segments)
    mark.track.spots[age.clamp(0, life - 1)].vector()
  })

  along = (line[streak_segments] - line[0]).unit()
  pen.begin_path()
  for place in line { pen.line_to(place.x, place.y) }
  for step, place in reverse line {
    share = F64(step) / F64(streak_segments)
    breadth = streak_breadth * 4.0 * share * (1.0 - share)
    pen.line_to(place.x - along.y * breadth, place.y + along.x * breadth)
  }

  pen.fill()
}

// A mark that has no wind isn't renewed, so that a sheltered cloud is perfectly still.
fn visibility(mark: Mark, frame: Frame) -> F64 {
  if mark.is_at_rest() { 0.6 } else { eased(F64(mark.cycle().presence(frame)) / 800.0) }
}

fn look_of(mark: Mark, frame: Frame) -> Size {
  if mark.is_at_rest() { mark.id } else { mark.id + mark.cycle().generation(frame) * 3 }
}
