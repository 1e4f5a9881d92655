import ./cycle { frame_count }
import ./helpers { arrow, cells_where, is_box_wall }
import ./painting { Brush, Painting }
import ./point { Point }
import ./rock { Shape, solid_cells }
import ./stroke { stroke_through }
import ./vector { Vector }

fn gale_round_a_box() -> Sky {
  Sky(cells_where(is_box_wall), [arrow((50, 300), (1250, 300), strength: 9)])
}

fn is_in_box(spot: Spot) -> Bool { 60 < spot.cell().column < 100 and 30 < spot.cell().row < 60 }

test "the marks outside a hollow all move, and those inside it don't" {
  marks = gale_round_a_box().marks
  expect marks.count(mark => is_in_box(mark.home())) > 150
  for mark in marks {
    expect (mark.track.spots[0] == mark.home()) == is_in_box(mark.home())
  }
}

test "not even the edge of a puff reaches into a hollow" {
  for mark in gale_round_a_box().marks.filter(it => not is_in_box(it.home())) {
    for place in mark.track.spots.map(spot => spot.vector()) {
      nearest = Vector(place.x.clamp(488.0, 800.0), place.y.clamp(248.0, 480.0))
      expect (nearest - place).length() >= F64(mark.room)
    }
  }
}

test "a few marks are renewed in every frame, and never many" {
  marks = gale_round_a_box().marks
  for frame in 0..frame_count {
    expect 0 < marks.count(mark => mark.cycle().age(frame) == 0) < marks.size * 3 / 100
  }
}

test "a cloud stays where it was painted, however hard the wind blows" {
  var cover = Cover()
  cover.brush(stroke_through([(400, 300)]), 90, 100)
  marks = Sky(Cells(), [arrow((50, 50), (290, 230), strength: each(1, 4, 10))]).marks
  for frame in 0..frame_count by 7 {
    var sum = Vector {}, total = 0.0
    for mark in marks {
      weight = F64(mark.thickness(cover) * mark.cycle().presence(frame))
      sum += mark.spot(frame).vector() * weight
      total += weight
    }

    expect (sum / total - Vector(400.0, 300.0)).length() < 5.0
  }
}

// This goes by the outlines that are drawn, and not by the cells that the claims speak of.
test "no mark is ever inside a painted outline" (drags: [(Brush, Point, Point); 6]) {
  set_time_limit(120s)
  var painting = Painting { ..Painting.blank(:noon), arrows: [arrow((0, 100), (1279, 600))] }
  for (brush, from, to) in drags {
    painting.apply(brush, stroke_through([(from.x, from.y), (to.x, to.y)])) catch _ {}
  }

  shapes = painting.rock.flat_map(it => it.shapes())
  for mark in Sky(solid_cells(shapes), painting.arrows).marks {
    expect not mark.track.spots.any(
      spot => is_painted(Point.nearest(spot.vector() - 0.499), shapes)
    )
  }
}

fn is_painted(pixel: Point, shapes: [Shape]) -> Bool {
  y = F64(pixel.y) + 0.5
  topmost = shapes.last_where(it => it.rib_at(pixel.x) is some(rib) and rib.top < y < rib.bottom)
  topmost is some(shape) and shape.kind != :cut
}
