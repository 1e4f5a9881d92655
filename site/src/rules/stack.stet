// Which rock is in front. Strokes stay in the order that they were painted, since that says which
// cuts they've had, so each has a depth.
import ./piece { Piece, grow, has_rock, is_rock, painted_alike, piece_of, pieces_of }
import ./point { Point }
import ./terrain { RockStroke }

pub type End = front | back

// The indexes of the pieces, from back to front.
pub fn stack_of(strokes: [RockStroke]) -> List<Size> {
  claim every index in result { index < strokes.size and strokes[index].kind != :cut }
  claim every index, stroke in strokes { stroke.kind == :cut or result.has(index) }

  var indexes = List<Size>()
  for index, stroke in strokes {
    if stroke.kind != :cut { indexes.push(index) }
  }

  indexes.sorted_by(index => -strokes[index].depth)
}

pub fn stacked_pieces(strokes: [RockStroke]) -> List<Piece> {
  stack_of(strokes).map(index => piece_of(strokes, index))
}

// How many of the first strokes arranging has touched. Each of the rest is where it was painted,
// and lies over or cuts all that came before it.
pub fn arranged_count(strokes: [RockStroke]) -> Size {
  var count = 0
  for piece in pieces_of(strokes) {
    if strokes[piece.body.index].depth > 0 or not piece.body.shift.is_zero() {
      count = max(count, piece.body.index + 1)
    }

    if piece.holes.last_where(hole => not hole.shift.is_zero()) is some(hole) {
      count = max(count, hole.index + 1)
    }
  }

  count
}

// The index of the piece that's seen at a pixel.
pub fn frontmost_at(strokes: [RockStroke], pixel: Point) -> Size? {
  claim (result is not none) == is_rock(strokes, pixel)
  claim if result is some(index) { has_rock(strokes, grow(strokes), index, pixel.x, pixel.y) }

  grown = grow(strokes)
  stack = stack_of(strokes)
  for index in reverse stack {
    if piece_of(strokes, index).is_at(grown, pixel.x, pixel.y) { return index }
  }

  none
}

pub fn send_to(edit strokes: [RockStroke], index: Size, end: End) {
  claim are_alike(strokes, old strokes)

  stack = stack_of(strokes)
  others = stack.filter(it => it != index)
  wanted = if end == :front { others + [index] } else { [index] + others }
  if wanted != stack { restack(edit strokes, wanted) }
}

// Cuts keep their places under the limit, until there's no rock left for them to be holes in.
pub fn remove_piece(edit strokes: List<RockStroke>, index: Size) {
  claim strokes.is_empty() or strokes.size == (old strokes).size - 1

  _ = strokes.remove(index)
  stack = stack_of(strokes)
  if stack.is_empty() { strokes.clear() } else { restack(edit strokes, stack) }
}

// Gives each piece the least depth that it can have, so that the same order is the same painting.
fn restack(edit strokes: [RockStroke], stack: [Size]) {
  claim are_alike(strokes, old strokes)

  var depth = 0
  for at in reverse 0..stack.size {
    if at + 1 < stack.size and stack[at] > stack[at + 1] { depth += 1 }
    strokes[stack[at]].depth = depth
  }
}

// Whether they differ in nothing but their depths.
pub spec fn are_alike(a: [RockStroke], b: [RockStroke]) -> Bool {
  a.size == b.size
    and every at in 0..a.size { identical(a[at], RockStroke { ..b[at], depth: a[at].depth }) }
}

// However the rock is reordered, each piece has the same pixels.
pub proof fn order_changes_no_rock(a: [RockStroke], b: [RockStroke]) {
  require are_alike(a, b)

  claim every index in 0..a.size {
    every x: Int {
      every y: Int {
        has_rock(a, grow(a), index, x, y) == has_rock(b, grow(b), index, x, y)
      }
    }
  }

  painted_alike(a, b)
}
