import ./helpers { arrow, cells_where, flow_over }
import ./point { Point }

test "in open air, a streak is eight even segments with the mark in the middle" {
  flow = flow_over(Cells(), [arrow((100, 360), (340, 360), strength: 6)])
  track = Track.through(Spot.at_pixel(640, 360), flow)
  knots = streak_along(track, 40, Cells())
  expect knots.map(knot => knot.spot) == List.filled_by(9, at => track.spots[20 + 5 * at])
  expect knots.map(knot => knot.share * 8.0) == List.filled_by(9, at => F64(at))
}

test "a streak goes round the end of a thin wall, and not through it" {
  solid = cells_where((column, row) => column == 80 and row >= 25)
  flow = flow_over(solid, [arrow((60, 360), (300, 360), strength: 2)])
  track = Track.through(Spot.at_pixel(634, 210), flow)
  expect track.spots[track.life - 1].vector().x > 650.0
  for age in 0..track.life {
    line = streak_along(track, age, solid).map(knot => knot.spot.vector())
    for at in 1..line.size {
      for step in 0..=20 {
        place = line[at - 1] + (line[at] - line[at - 1]) * F64(step) / 20.0
        expect not solid.has(Point.nearest(place - 0.499).cell())
      }
    }
  }
}
