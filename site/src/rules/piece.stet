// A piece is the rock of one stroke, less its holes. Both the picture and the wind get their rock
// from here.
import ./bounds { Bounds, bounds_around }
import ./point { Point }
import ./rock { Pixels, RockKind, Shape }
import ./shift { Shift }
import ./terrain { RockStroke }

// The shapes of each of a painting's strokes, where they were painted.
pub type Grown = List<List<Shape>>

pub fn grow(strokes: [RockStroke]) -> Grown { strokes.map(stroke => stroke.shapes()) }

// The stroke with this index, laid this far from where it was painted.
pub data Laid { index: Size, shift: Shift }

// The holes are in the order that they were cut.
pub data Piece { body: Laid, holes: List<Laid> }

pub fn Laid.covers(self, grown: Grown, x: Int, y: Int) -> Bool {
  grown[@index].any(shape => shape.covers(x - @shift.x, y - @shift.y))
}

pub fn Laid.bounds(self, grown: Grown) -> Bounds {
  bounds_around(grown[@index].map(shape => shape.bounds())).shifted(@shift)
}

// The pixel may be beyond the picture's edge.
pub fn Piece.has(self, grown: Grown, x: Int, y: Int) -> Bool {
  @body.covers(grown, x, y) and not @holes.any(hole => hole.covers(grown, x, y))
}

// Every later cut makes a hole, which has gone as far as the piece has since then.
pub fn piece_of(strokes: [RockStroke], index: Size) -> Piece {
  stroke = strokes[index]
  cuts = cuts_after(strokes.map(it => it.kind), index)
  holes = List.filled_by(cuts.size, number => Laid {
    index: cuts[number],
    shift: stroke.shift.minus(stroke.stood_at(number)),
  })

  Piece { body: Laid { index, shift: stroke.shift }, holes }
}

// Moves a piece along with its holes. A move that's reversed leaves no trace.
pub fn move_piece(edit strokes: [RockStroke], index: Size, by: Shift) {
  count = cuts_after(strokes.map(it => it.kind), index).size
  edit stroke = strokes[index]
  stroke.stood = List.filled_by(count, number => stroke.stood_at(number))
  stroke.shift = stroke.shift.plus(by)
  while stroke.stood.last() == stroke.shift { _ = stroke.stood.pop() }
}

fn cuts_after(kinds: [RockKind], index: Size) -> List<Size> {
  var found = List<Size>()
  for later in index + 1..kinds.size {
    if kinds[later] == :cut { found.push(later) }
  }

  found
}

// In the order that they were painted.
pub fn pieces_of(strokes: [RockStroke]) -> List<Piece> {
  var pieces = List<Piece>()
  for index, stroke in strokes {
    if stroke.kind != :cut { pieces.push(piece_of(strokes, index)) }
  }

  pieces
}

// One of a layer's strokes, which either adds rock or cuts all that the layer has so far.
pub data Coat { laid: Laid, is_cut: Bool }

// Puts pieces on layers that are each painted by themselves, so that a hole cuts nothing else.
// Pieces share a layer where they can share their holes, which saves cutting those again for each.
// A painting that hasn't been arranged takes just one.
pub fn layers_of(pieces: [Piece]) -> List<List<Coat>> {
  var layers = List<List<Coat>>(), layer = List<Coat>()
  for at, piece in pieces {
    layer.push(Coat { laid: piece.body, is_cut: false })
    shared = if pieces.get(at + 1) is some(next) and piece.holes.ends_with(next.holes) {
      some(next.holes.size)
    } else {
      none
    }

    for hole in piece.holes[..piece.holes.size - (shared else 0)] {
      layer.push(Coat { laid: hole, is_cut: true })
    }

    if shared is none { layers.push(replace(edit layer, [])) }
  }

  layers
}

// A pixel is rock if any piece has it.
pub spec fn is_rock(strokes: [RockStroke], pixel: Point) -> Bool {
  any piece in pieces_of(strokes) { piece.has(grow(strokes), pixel.x, pixel.y) }
}

pub fn pixels_of(strokes: [RockStroke]) -> Pixels {
  claim every pixel: Point { result.has(pixel) == is_rock(strokes, pixel) }

  grown = grow(strokes)
  var rock = Pixels()
  for layer in layers_of(pieces_of(strokes)) {
    var sheet = Pixels()
    for coat in layer {
      for shape in grown[coat.laid.index] { sheet.paint(shape, coat.laid.shift, not coat.is_cut) }
    }

    rock.add_all(sheet)
  }

  rock
}
