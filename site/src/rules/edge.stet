// Traces the edge of a piece and of its holes, even where it hangs outside the picture.
import ./bounds { Bounds }
import ./piece { Grown, Laid, Piece }
import ./shift { Shift }

// Each loop is a list of the corners of pixels, as they'd be with the piece where it was painted.
pub fn edge_of(piece: Piece, grown: Grown) -> List<List<Shift>> {
  bounds = piece.body.bounds(grown).widened(1)
  size = bounds.across() * bounds.down()
  var stencil = Stencil { bounds, flags: List.filled(size, false) }
  stencil.paint(piece.body, grown, true)
  for hole in piece.holes { stencil.paint(hole, grown, false) }

  var loops = List<List<Shift>>(), traced = List.filled(size, false)
  for at in 1..size {
    if stencil.flags[at] and not stencil.flags[at - 1] and not traced[at] {
      start = Shift(bounds.left + at / bounds.down(), bounds.top + at % bounds.down())
      loops.push(stencil.trace(start, edit traced).map(corner => corner.minus(piece.body.shift)))
    }
  }

  loops
}

// A flag for each pixel, a column at a time. Those along its border are bare.
type Stencil { bounds: Bounds, flags: List<Bool> }

fn Stencil.index(self, x: Int, y: Int) -> Int {
  (x - @bounds.left) * @bounds.down() + y - @bounds.top
}

fn Stencil.paint(edit self, laid: Laid, grown: Grown, is_filled: Bool) {
  for shape in grown[laid.index] {
    within = shape.bounds().shifted(laid.shift).overlap(@bounds) else continue
    for x in within.left..within.right {
      (top, bottom) = shape.rows_at(x - laid.shift.x) else continue
      from = @index(x, max(top + laid.shift.y, within.top))
      for at in from..@index(x, min(bottom + laid.shift.y, within.bottom)) {
        @flags[at] = is_filled
      }
    }
  }
}

// Walks round with the rock on its right, from the top left corner of a pixel that has none above
// it. It notes each pixel whose top it passes along.
fn Stencil.trace(self, start: Shift, edit traced: [Bool]) -> List<Shift> {
  east = Shift(1, 0)
  var corners = List<Shift>(), corner = start, heading = east
  loop {
    corners.push(corner)
    if heading == east { traced[@index(corner.x, corner.y)] = true }
    corner = corner.plus(heading)
    (left, right) = (Shift(heading.y, -heading.x), Shift(-heading.y, heading.x))
    if not @has_rock(corner, heading.plus(right)) {
      heading = right
    } else if @has_rock(corner, heading.plus(left)) {
      heading = left
    }

    if corner == start and heading == east { return corners }
  }
}

// Whether there's rock in the pixel that lies diagonally off a corner.
fn Stencil.has_rock(self, corner: Shift, diagonal: Shift) -> Bool {
  @flags[@index(corner.x + min(diagonal.x, 0), corner.y + min(diagonal.y, 0))]
}
