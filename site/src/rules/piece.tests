import ./layers { layers_of, pixels_of }
import ./grid { height, width }
import ./helpers { painted_in_order }
import ./rock { Pixels }
import ./stack { End, remove_piece, send_to }
import ./stroke { stroke_through }
import ./terrain { shapes_of }

// The steps crowd into the picture's corner, so that pieces meet each other and hang over its edge.
type Near = Int where 0 <= it <= 40
type Nudge = Int where -25 <= it <= 25
type Step = paint(RockKind, Near, Near) | move(u8, Nudge, Nudge) | send(u8, End) | remove(u8)

fn dab(kind: RockKind, x: Near, y: Near) -> RockStroke {
  RockStroke { kind, size: 15, points: stroke_through([(x, y), (x + 8, y)]) }
}

fn pixels_under(stroke: RockStroke) -> List<(Int, Int)> {
  var found = List<(Int, Int)>()
  shapes = stroke.shapes()
  for x in -40..90 {
    for y in -50..90 {
      if shapes.any(shape => shape.rows_at(x) is some((top, bottom)) and top <= y < bottom) {
        found.push((x, y))
      }
    }
  }

  found
}

// The model keeps each piece as a list of its pixels, which a cut deletes from for good.
test "each piece carries its own holes, whatever is arranged or carved" (steps: [Step; 20]) {
  set_time_limit(120s)
  var strokes = List<RockStroke>(), model = Map<Size, List<(Int, Int)>>()
  for step in steps {
    match step {
      :paint(kind, x, y) => {
        pixels = pixels_under(dab(kind, x, y))
        if kind == :cut {
          hole = Set.of(pixels)
          for index in model.keys() { model[index].retain(pixel => not hole.has(pixel)) }
        } else {
          model[strokes.size] = pixels
        }

        strokes.push(dab(kind, x, y))
      }
      :move(which, across, down) => {
        if model.is_empty() { continue }
        index = model.keys()[Int(which) % model.size]
        before = copy strokes
        move_piece(edit strokes, index, Shift(across, down))
        var back = copy strokes
        move_piece(edit back, index, Shift(-across, -down))
        expect back == before
        model[index] = model[index].map(((x, y)) => (x + across, y + down))
      }
      :send(which, end) => {
        if model.is_empty() { continue }
        send_to(edit strokes, model.keys()[Int(which) % model.size], end)
      }
      :remove(which) => {
        if model.is_empty() { continue }
        index = model.keys()[Int(which) % model.size]
        remove_piece(edit strokes, index)
        left = model.keys().filter(it => it != index)
        model = Map.of(left, it => (if it > index { Size(it - 1) } else { it }, model[it]))
      }
    }
  }

  var expected = Pixels()
  for _, pixels in model {
    for (x, y) in pixels {
      if 0 <= x < width and 0 <= y < height { expected.add(Point(x, y)) }
    }
  }

  expect pixels_of(strokes) == expected
}

test "rock that hasn't been moved is as if painted on one layer" (
  dabs: [(RockKind, Near, Near); 8],
) {
  strokes = dabs.map(((kind, x, y)) => dab(kind, x, y))
  expect pixels_of(strokes) == painted_in_order(shapes_of(strokes))
  expect layers_of(pieces_of(strokes)).size <= 1
}
