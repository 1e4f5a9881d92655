import ./helpers { arrow, cells_where, flow_over, is_box_wall }

test "a mark moves with the wind at every frame" {
  flow = flow_over(Cells(), [arrow((100, 600), (340, 420), strength: 5)])
  track = Track.through(Spot.at_pixel(each(640, -30), 360), flow)
  for age in 1..track.life {
    (from, to) = (track.spots[age - 1], track.spots[age])
    expect (to.x - from.x - 400).abs() <= 5 and (to.y - from.y + 300).abs() <= 5
  }
}

test "a mark gets the longest life that keeps it near home" {
  (strength, life) = each((2, 240), (3, 120), (6, 80), (10, 60))
  flow = flow_over(Cells(), [arrow((100, 360), (340, 360), strength: strength)])
  expect Track.through(Spot.at_pixel(640, 360), flow).life == life
}

test "a mark that's blown at a rock goes round its corner" {
  flow = flow_over(cells_where(is_box_wall), [arrow((50, 364), (290, 364), strength: each(3, 10))])
  track = Track.through(Spot.at_pixel(474, 270), flow)
  end = track.spots[track.life - 1].vector()
  expect end.x > 500.0 and end.y < 240.0
}

test "a gale through a crack is held to the speed limit" {
  solid = cells_where((column, row) => column == 80 and row != 45)
  track = Track.through(
    Spot.at_pixel(640, 364),
    flow_over(solid, [arrow((50, 364), (290, 364), strength: 10)]),
  )
  expect track.spots[track.life / 2 + 1].vector().x == 648.0
}
