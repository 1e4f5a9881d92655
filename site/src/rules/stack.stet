// Which rock is in front. Strokes stay in the order that they were painted, since that says which
// cuts they've had, so each has a depth.
import ./piece { Piece, grow, piece_of, pieces_of }
import ./point { Point }
import ./terrain { RockStroke }

pub type End = front | back

// The indexes of the pieces, from back to front.
pub fn stack_of(strokes: [RockStroke]) -> List<Size> {
  var indexes = List<Size>()
  for index, stroke in strokes {
    if stroke.kind != :cut { indexes.push(index) }
  }

  indexes.sorted_by(index => -strokes[index].depth)
}

pub fn stacked_pieces(strokes: [RockStroke]) -> List<Piece> {
  stack_of(strokes).map(index => piece_of(strokes, index))
}

// How many of the first strokes arranging has touched. Each of the rest is where it was painted,
// and lies over or cuts all that came before it.
pub fn arranged_count(strokes: [RockStroke]) -> Size {
  var count = 0
  for piece in pieces_of(strokes) {
    if strokes[piece.body.index].depth > 0 or not piece.body.shift.is_zero() {
      count = max(count, piece.body.index + 1)
    }

    if piece.holes.last_where(hole => not hole.shift.is_zero()) is some(hole) {
      count = max(count, hole.index + 1)
    }
  }

  count
}

// The index of the piece that's seen at a pixel.
pub fn frontmost_at(strokes: [RockStroke], pixel: Point) -> Size? {
  grown = grow(strokes)
  stack_of(strokes).last_where(index => piece_of(strokes, index).has(grown, pixel.x, pixel.y))
}

pub fn send_to(edit strokes: [RockStroke], index: Size, end: End) {
  stack = stack_of(strokes)
  others = stack.filter(it => it != index)
  wanted = if end == :front { others + [index] } else { [index] + others }
  if wanted != stack { restack(edit strokes, wanted) }
}

// Cuts keep their places under the limit, until there's no rock left for them to be holes in.
pub fn remove_piece(edit strokes: List<RockStroke>, index: Size) {
  _ = strokes.remove(index)
  stack = stack_of(strokes)
  if stack.is_empty() { strokes.clear() } else { restack(edit strokes, stack) }
}

// Gives each piece the least depth that it can have, so that the same order is the same painting.
fn restack(edit strokes: [RockStroke], stack: [Size]) {
  var depth = 0
  for at in reverse 0..stack.size {
    if at + 1 < stack.size and stack[at] > stack[at + 1] { depth += 1 }
    strokes[stack[at]].depth = depth
  }
}
