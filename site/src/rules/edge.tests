import ./piece { grow, move_piece, piece_of }
import ./point { Point }
import ./terrain { RockStroke }

type Near = Int where 0 <= it <= 60

// A loop goes round rock one way and round a hole the other, so their areas have opposite signs.
fn area_inside(loops: [List<Shift>]) -> Int {
  var area = 0
  for corners in loops {
    for at, corner in corners {
      area += corner.x * (corners[(at + 1) % corners.size].y - corner.y)
    }
  }

  area
}

test "the edge goes round just the piece's own rock, wherever it is" (cuts: [(Near, Near); 3]) {
  var strokes: List<RockStroke> = [RockStroke { kind: :crag, size: 40, points: [Point(10, 30)] }]
  for (x, y) in cuts {
    strokes.push(RockStroke { kind: :cut, size: 15, points: [Point(x, y)] })
  }

  (piece, grown) = (piece_of(strokes, 0), grow(strokes))
  var area = 0
  for x in -70..90 {
    for y in -90..90 {
      if piece.is_at(grown, x, y) { area += 1 }
    }
  }

  loops = edge_of(piece, grown)
  expect area_inside(loops) == area > 0
  move_piece(edit strokes, 0, Shift(-33, 701))
  expect edge_of(piece_of(strokes, 0), grown) == loops
}
