// A piece is the rock of one stroke, less its holes. Both the picture and the wind get their rock
// from here.
import ./bounds { Bounds, bounds_around }
import ./point { Point }
import ./rock { RockKind, Shape }
import ./shift { Shift }
import ./terrain { Displacement, RockStroke }

// The shapes of each of a painting's strokes, where they were painted.
pub type Grown = List<List<Shape>>

pub fn grow(strokes: [RockStroke]) -> Grown { strokes.map(stroke => stroke.shapes()) }

// The stroke with this index, laid this far from where it was painted.
pub data Laid { index: Size, shift: Shift }

// The holes are in the order that they were cut.
pub data Piece { body: Laid, holes: List<Laid> }

pub spec fn Laid.covers(self, grown: Grown, x: Int, y: Int) -> Bool {
  @index < grown.size and any shape in grown[@index] { shape.covers(x - @shift.x, y - @shift.y) }
}

fn Laid.is_at(self, grown: Grown, x: Int, y: Int) -> Bool {
  claim result == @covers(grown, x, y)

  for shape in grown[@index] {
    if shape.rows_at(x - @shift.x) is some((top, bottom)) and top <= y - @shift.y < bottom {
      return true
    }
  }

  false
}

pub fn Laid.bounds(self, grown: Grown) -> Bounds {
  bounds_around(grown[@index].map(shape => shape.bounds())).shifted(@shift)
}

// The pixel may be beyond the picture's edge.
pub spec fn Piece.has(self, grown: Grown, x: Int, y: Int) -> Bool {
  @body.covers(grown, x, y) and not is_cut_by(@holes, grown, x, y)
}

pub spec fn is_cut_by(holes: [Laid], grown: Grown, x: Int, y: Int) -> Bool {
  any hole in holes { hole.covers(grown, x, y) }
}

pub fn Piece.is_at(self, grown: Grown, x: Int, y: Int) -> Bool {
  claim result == @has(grown, x, y)

  @body.is_at(grown, x, y) and not @holes.any(hole => hole.is_at(grown, x, y))
}

// Every later cut makes a hole, which has gone as far as the piece has since then.
pub fn piece_of(strokes: [RockStroke], index: Size) -> Piece {
  require index < strokes.size

  stroke = strokes[index]
  cuts = cuts_after(strokes.map(it => it.kind), index)
  holes = List.filled_by(cuts.size, number => Laid {
    index: cuts[number],
    shift: stroke.shift.minus(stroke.stood_at(number)),
  })

  Piece { body: Laid { index, shift: stroke.shift }, holes }
}

// Moves a piece along with its holes. A move that's reversed leaves no trace.
pub fn move_piece(edit strokes: [RockStroke], index: Size, by: Shift) {
  // Its rock is the same, pixel for pixel, and every other piece has just the rock that it had.
  claim strokes.size == (old strokes).size
  claim every other in 0..strokes.size {
    gone = if other == index { by } else { Shift {} }
    every x: Int {
      every y: Int {
        has_rock(strokes, grow(strokes), other, x + gone.x, y + gone.y)
          == has_rock(old strokes, grow(old strokes), other, x, y)
      }
    }
  }

  strokes[index] = moved(strokes[index], by, cuts_after(strokes.map(it => it.kind), index).size)
  proof painted_alike(strokes, old strokes)

  spec (was, now) = (piece_of(old strokes, index), piece_of(strokes, index))
  proof a_shifted_piece_keeps_its_pixels(now, was, by, grow(strokes))
}

spec fn is_shifted(now: Laid, was: Laid, by: Shift) -> Bool {
  now.index == was.index and now.shift.x == was.shift.x + by.x and now.shift.y == was.shift.y + by.y
}

proof fn a_shifted_piece_keeps_its_pixels(now: Piece, was: Piece, by: Shift, grown: Grown) {
  require is_shifted(now.body, was.body, by), now.holes.size == was.holes.size
  require every at in 0..now.holes.size { is_shifted(now.holes[at], was.holes[at], by) }

  claim every x: Int {
    every y: Int { now.has(grown, x + by.x, y + by.y) == was.has(grown, x, y) }
  }
}

fn moved(stroke: RockStroke, by: Shift, cut_count: Size) -> RockStroke {
  claim identical(result, RockStroke { ..stroke, shift: result.shift, stood: result.stood })
  claim result.shift.x == stroke.shift.x + by.x and result.shift.y == stroke.shift.y + by.y
  claim every number in 0..cut_count { result.stood_at(number) == stroke.stood_at(number) }

  shift: Displacement = stroke.shift.plus(by)
  var stood = List.filled_by(cut_count, number => stroke.stood_at(number))
  while stood.last() == shift { _ = stood.pop() }
  RockStroke { ..stroke, shift, stood }
}

// Strokes that were painted alike have the same outlines and the same cuts, however they're
// arranged.
pub proof fn painted_alike(a: [RockStroke], b: [RockStroke]) {
  require a.size == b.size
  require every at in 0..a.size {
    a[at].kind == b[at].kind and a[at].size == b[at].size and identical(a[at].points, b[at].points)
  }

  claim identical(grow(a), grow(b))
  claim identical(a.map(it => it.kind), b.map(it => it.kind))
}

fn cuts_after(kinds: [RockKind], index: Size) -> List<Size> {
  claim every later in result { index < later < kinds.size and kinds[later] == :cut }
  claim every later in index + 1..kinds.size { kinds[later] != :cut or result.has(later) }

  var found = List<Size>()
  for later in index + 1..kinds.size {
    if kinds[later] == :cut { found.push(later) }
  }

  found
}

// In the order that they were painted.
pub fn pieces_of(strokes: [RockStroke]) -> List<Piece> {
  claim every index, stroke in strokes {
    stroke.kind == :cut or result.has(piece_of(strokes, index))
  }

  claim every piece in result {
    any index, stroke in strokes { stroke.kind != :cut and piece == piece_of(strokes, index) }
  }

  var pieces = List<Piece>()
  for index, stroke in strokes {
    if stroke.kind != :cut { pieces.push(piece_of(strokes, index)) }
  }

  pieces
}

// A pixel is rock if any piece has it.
pub spec fn is_rock(strokes: [RockStroke], pixel: Point) -> Bool {
  any index in 0..strokes.size { has_rock(strokes, grow(strokes), index, pixel.x, pixel.y) }
}

// Whether the stroke with this index is a piece that has this pixel, in the picture or beyond it.
pub spec fn has_rock(strokes: [RockStroke], grown: Grown, index: Size, x: Int, y: Int) -> Bool {
  index < strokes.size and strokes[index].kind != :cut and piece_of(strokes, index).has(grown, x, y)
}

// A stroke that has never been moved, as in an older painting, has the rock that it was painted
// with, less what any later cut covers.
pub proof fn unmoved_rock_is_as_painted(
  strokes: [RockStroke],
  grown: Grown,
  index: Size,
  x: Int,
  y: Int,
) {
  require index < strokes.size, strokes[index].kind != :cut
  require strokes[index].shift.is_zero(), strokes[index].stood.is_empty()

  claim has_rock(strokes, grown, index, x, y)
    == (Laid { index, shift: Shift {} }.covers(grown, x, y)
      and every later in index + 1..strokes.size {
        strokes[later].kind != :cut
          or not Laid { index: later, shift: Shift {} }.covers(grown, x, y)
      })
}
