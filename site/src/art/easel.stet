// Puts a frame together, at one resolution. The still sheets are kept until the painting changes.
import browser
import ../rules/cover { Cover }
import ../rules/cycle { Frame }
import ../rules/grid { height, width }
import ../rules/painting { Light, Painting }
import ../rules/piece { grow }
import ../rules/shift { Shift }
import ../rules/sky { Sky }
import ../rules/stack { arranged_count, stacked_pieces }
import ../rules/terrain { RockStroke, shapes_of }
import ./backdrop { draw_backdrop }
import ./clouds { draw_puffs, draw_streaks }
import ./colors { colors_of }
import ./lifted { Lifted }
import ./mountains { draw_shape }
import ./pen { Pen, is_wiped, picture_sheet }
import ./pieces { draw_pieces }
import ./puffs { Puffs }

// Clouds are soft, so they're drawn small and then enlarged, which is much quicker.
const cloud_resolution = 640

pub type Easel {
  pub readonly resolution: Int,
  pub readonly light: Light,
  backdrop: Pen,
  clouds: Pen,
  rock: Pen,
  // The rock of the first strokes. It leaves out one that may still be growing under the pointer.
  older_rock: Pen,
  older_count: Size = 0,
  puffs: Puffs,
  drawn_rock: List<RockStroke> = [],
  lifted: Lifted? = none,
}

pub fn Easel.new(resolution: Int, light: Light) -> Easel {
  colors = colors_of(light)
  backdrop = picture_sheet(resolution)
  draw_backdrop(backdrop, colors)
  (clouds, rock, older_rock) =
    (picture_sheet(cloud_resolution), picture_sheet(resolution), picture_sheet(resolution))
  Easel { resolution, light, backdrop, clouds, rock, older_rock, puffs: Puffs(colors.cloud) }
}

pub fn Easel.draw(edit self, pen: Pen, painting: Painting, sky: Sky, frame: Frame) {
  @lifted = none
  @update_rock(painting.rock)
  @draw_sky(pen, painting.cover, sky, frame)
  pen.draw_image(@rock.canvas, 0, 0, width, height)
}

// The same, while the rock with this index is being dragged from where the painting has it.
pub fn Easel.draw_dragging(
  edit self,
  pen: Pen,
  painting: Painting,
  sky: Sky,
  frame: Frame,
  index: Size,
  by: Shift,
) {
  if not (@lifted is some(it) and it.is_of(painting.rock, index)) {
    @lifted = Lifted(painting.rock, index, @resolution, colors_of(@light))
  }

  @draw_sky(pen, painting.cover, sky, frame)
  if @lifted is some(lifted) { lifted.draw(pen, by) }
}

fn Easel.draw_sky(self, pen: Pen, cover: Cover, sky: Sky, frame: Frame) {
  @clouds.clear_rect(0, 0, width, height)
  draw_puffs(@clouds, sky.marks, cover, frame, @puffs)

  pen.draw_image(@backdrop.canvas, 0, 0, width, height)
  pen.draw_image(@clouds.canvas, 0, 0, width, height)
  draw_streaks(pen, sky, cover, frame, colors_of(@light).cloud.lit)
}

// Whether the browser has wiped `pen` or any of the sheets, so that it takes a new easel to draw.
pub fn Easel.is_spoiled(self, pen: Pen) -> Bool {
  [pen, @backdrop, @clouds, @rock, @older_rock, @puffs.pictures].any(it => is_wiped(it))
    or (@lifted is some(lifted) and lifted.is_spoiled())
}

// Usually a stroke has only been added or has grown, and then the others aren't drawn again.
fn Easel.update_rock(edit self, strokes: [RockStroke]) {
  if strokes == @drawn_rock { return }
  arranged = arranged_count(strokes)
  older = strokes[..max(strokes.size - 1, arranged)]
  if not (arranged <= @older_count <= older.size
      and older[..@older_count] == @drawn_rock[..@older_count]) {
    @older_rock.clear_rect(0, 0, width, height)
    pieces = stacked_pieces(older[..arranged])
    draw_pieces(@older_rock, pieces, grow(older[..arranged]), colors_of(@light))
    @older_count = arranged
  }

  @draw_rock(@older_rock, older[@older_count..])
  @rock.clear_rect(0, 0, width, height)
  @rock.draw_image(@older_rock.canvas, 0, 0, width, height)
  @draw_rock(@rock, strokes[older.size..])
  @drawn_rock = strokes
  @older_count = older.size
}

// These strokes are as they were painted.
fn Easel.draw_rock(self, pen: Pen, strokes: [RockStroke]) {
  colors = colors_of(@light)
  for shape in shapes_of(strokes) { draw_shape(pen, shape, Shift {}, colors) }
}
