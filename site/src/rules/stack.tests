import ./layers { pixels_of }
import ./rock { RockKind }

fn dab(kind: RockKind, x: Int = 100) -> RockStroke {
  RockStroke { kind, size: if kind == :cut { 15 } else { 60 }, points: [Point(x, 100)] }
}

type Step = paint(RockKind) | send(u8, End) | remove(u8)

// Each piece is known by where it was painted, and the model lists those from back to front.
test "the order is what was asked for, and new rock is in front" (steps: [Step; 16]) {
  var strokes = List<RockStroke>(), model = List<Int>()
  for x, step in steps {
    match step {
      :paint(kind) => {
        strokes.push(dab(kind, x))
        if kind != :cut { model.push(x) }
      }
      :send(which, end) => if not model.is_empty() {
        at = Int(which) % model.size
        send_to(edit strokes, stack_of(strokes)[at], end)
        moved = model.remove(at)
        model.insert(if end == :front { model.size } else { 0 }, moved)
      }
      :remove(which) => if not model.is_empty() {
        at = Int(which) % model.size
        remove_piece(edit strokes, stack_of(strokes)[at])
        _ = model.remove(at)
      }
    }

    expect stack_of(strokes).map(index => Int(strokes[index].points[0].x)) == model
    if model == model.sorted() { expect strokes.all(stroke => stroke.depth == 0) }
  }
}

test "rock that's sent behind a cut stays whole, and rock that's brought forward keeps its hole" {
  (index, end) = each((2, End.back), (0, End.front))
  before: List<RockStroke> = [dab(:crag), dab(:cut), dab(:crag, 110)]
  var strokes = copy before
  expect frontmost_at(strokes, Point(125, 110)) == 2
  send_to(edit strokes, index, end)
  expect frontmost_at(strokes, Point(125, 110)) == 0
  expect frontmost_at(strokes, Point(100, 100)) == 2
  expect pixels_of(strokes) == pixels_of(before)
}

test "removing a piece frees one place, and the last takes the cuts with it" {
  var strokes: List<RockStroke> = [dab(:crag), dab(:cut), dab(:mountain)]
  remove_piece(edit strokes, 0)
  expect strokes == [dab(:cut), dab(:mountain)]
  remove_piece(edit strokes, 1)
  expect strokes.is_empty()
}
