import ./stroke { stroke_through }

type Reach = Int where 15 <= it <= 100
type Offset = Int where -110 <= it <= 110

test "the nearest dab is the one that a search of them all finds" (
  corners: List<Point>,
  end: Point,
  size: BrushSize,
  reach: Reach,
  offsets: List<(Offset, Offset)>,
) {
  stroke = stroke_through((corners + [end]).map(it => (Int(it.x), Int(it.y))))
  (footprint, touches) = (Footprint(stroke, size), dabs(stroke, size / 2))
  for (across, down) in offsets {
    place = Point((end.x + across).clamp(0, 1279), (end.y + down).clamp(0, 719))
    in_reach = touches.map(dab => dab.distance_to(place)).filter(it => it <= F64(reach))
    expect footprint.distance_to(place, reach) == in_reach.min()
  }
}

test "a dab that's just in reach counts, on every side, wherever it is in its square" {
  (at, (across, down)) = (each(100..120), each((1, 0), (-1, 0), (0, 1), (0, -1)))
  footprint = Footprint([Point(at, at)], 15)
  expect footprint.distance_to(Point(at + across * 25, at + down * 25), 25) == 25.0
  expect footprint.distance_to(Point(at + across * 26, at + down * 26), 25) is none
}
