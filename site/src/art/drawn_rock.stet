// Keeps the rock drawn from one frame to the next, since drawing all of it can take seconds.
import browser
import ../rules/grid { height, width }
import ../rules/piece { grow }
import ../rules/shift { Shift }
import ../rules/stack { arranged_count, stacked_pieces }
import ../rules/terrain { RockStroke, shapes_of }
import ./colors { Colors }
import ./mountains { draw_shape }
import ./pen { Pen, is_wiped, picture_sheet }
import ./pieces { draw_pieces }

pub type DrawnRock {
  colors: Colors,
  // All the rock. It's good until any stroke changes.
  whole: Drawing,
  // The same, less a last stroke that may still be growing under the pointer. So as it grows, only
  // that stroke is drawn again.
  base: Drawing,
}

pub fn DrawnRock.new(resolution: Int, colors: Colors) -> DrawnRock {
  DrawnRock { colors, whole: Drawing(resolution), base: Drawing(resolution) }
}

pub fn DrawnRock.is_spoiled(self) -> Bool { is_wiped(@whole.pen) or is_wiped(@base.pen) }

pub fn DrawnRock.draw(self, pen: Pen) { @whole.draw(pen) }

pub fn DrawnRock.update(edit self, strokes: [RockStroke]) {
  if @whole.strokes == strokes { return }

  // A stroke that has been arranged is no longer growing.
  arranged = arranged_count(strokes)
  settled = strokes[..max(strokes.size - 1, arranged)]

  if not @base.can_become(settled, arranged) { @base.start_over(strokes[..arranged], @colors) }
  @base.catch_up(settled, @colors)
  @whole.copy_from(@base)
  @whole.catch_up(strokes, @colors)
}

// A sheet, and the strokes that it shows.
type Drawing { pen: Pen, strokes: List<RockStroke> = [] }

fn Drawing.new(resolution: Int) -> Drawing { Drawing { pen: picture_sheet(resolution) } }

fn Drawing.draw(self, pen: Pen) { pen.draw_image(@pen.canvas, 0, 0, width, height) }

// Whether it only needs more drawn on top to show `strokes`, the first `arranged` of which
// arranging has touched. Nothing can be taken off a sheet, so all that it shows has to be still
// there, and unchanged. Nor can an arranged stroke be added, since it may go behind rock, or cut
// just some of it.
fn Drawing.can_become(self, strokes: [RockStroke], arranged: Size) -> Bool {
  strokes.starts_with(@strokes) and arranged <= @strokes.size
}

// Adds the strokes that it lacks. None of them is arranged, so each lies over or cuts all that's
// there.
fn Drawing.catch_up(edit self, strokes: [RockStroke], colors: Colors) {
  added = strokes[@strokes.size..]
  for shape in shapes_of(added) { draw_shape(@pen, shape, Shift {}, colors) }
  @strokes.extend(added)
}

// Arranged strokes can only be drawn all together, as pieces with their own holes, from back to
// front.
fn Drawing.start_over(edit self, strokes: [RockStroke], colors: Colors) {
  @pen.clear_rect(0, 0, width, height)
  draw_pieces(@pen, stacked_pieces(strokes), grow(strokes), colors)
  @strokes = strokes
}

fn Drawing.copy_from(edit self, other: Drawing) {
  @pen.clear_rect(0, 0, width, height)
  other.draw(@pen)
  @strokes = other.strokes
}
