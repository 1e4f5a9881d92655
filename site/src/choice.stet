// The piece that Arrange has chosen.
import ./gestures
import ./rules/arranging { Change, Choice, choice_at }
import ./rules/point { Point }
import ./studio

// This is an index, so whatever replaces the painting has to clear it. A drag or a slide is always
// of this piece, so whatever clears it stops those first.
pub var piece: Choice? = none

pub fn choose_at(pixel: Point) { @piece = choice_at(studio.painting, pixel) }

pub fn clear() { @piece = none }

pub fn change_piece(change: Change) {
  gestures.finish(:slider)
  chosen = copy @piece else return
  if change == :remove {
    gestures.stop_all_quietly()
    clear()
  }

  studio.change_piece(chosen, change)
}
