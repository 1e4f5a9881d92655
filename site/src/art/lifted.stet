// The rock in three parts, while a piece is being dragged. They're drawn just once, so that the
// piece keeps up with the pointer however much has been painted. It keeps its colors until it's put
// down.
import browser
import ../rules/grid { height, width }
import ../rules/layers { layers_of }
import ../rules/piece { grow }
import ../rules/shift { Shift }
import ../rules/stack { stacked_pieces }
import ../rules/terrain { RockStroke }
import ./colors { Colors }
import ./pen { Pen, is_wiped, picture_sheet }
import ./pieces { Cutout, draw_pieces, reach_of }

pub type Lifted {
  strokes: List<RockStroke>,
  index: Size,
  behind: Pen,
  piece: Cutout,
  in_front: Pen,
}

pub fn Lifted.new(strokes: [RockStroke], index: Size, resolution: Int, colors: Colors) -> Lifted {
  (stack, grown) = (stacked_pieces(strokes), grow(strokes))
  at = stack.find_where(it => it.body.index == index) else panic("only a piece can be chosen")
  (behind, in_front) = (picture_sheet(resolution), picture_sheet(resolution))
  draw_pieces(behind, stack[..at], grown, colors)
  draw_pieces(in_front, stack[at + 1..], grown, colors)
  alone = layers_of(stack[at..at + 1])[0]
  piece = Cutout(alone, grown, reach_of(alone, grown), resolution, colors)
  Lifted { strokes, index, behind, piece, in_front }
}

pub fn Lifted.is_of(self, strokes: [RockStroke], index: Size) -> Bool {
  @index == index and @strokes == strokes
}

pub fn Lifted.is_spoiled(self) -> Bool { [@behind, @piece.pen, @in_front].any(it => is_wiped(it)) }

pub fn Lifted.draw(self, pen: Pen, by: Shift) {
  pen.draw_image(@behind.canvas, 0, 0, width, height)
  @piece.draw(pen, by)
  pen.draw_image(@in_front.canvas, 0, 0, width, height)
}
