// Puts a frame together, at one resolution. The still sheets are kept until the painting changes.
import browser
import ../rules/cover { Cover }
import ../rules/cycle { Frame }
import ../rules/grid { height, width }
import ../rules/painting { Light, Painting }
import ../rules/shift { Shift }
import ../rules/sky { Sky }
import ./backdrop { draw_backdrop }
import ./clouds { draw_puffs, draw_streaks }
import ./colors { colors_of }
import ./drawn_rock { DrawnRock }
import ./lifted { Lifted }
import ./pen { Pen, is_wiped, picture_sheet }
import ./puffs { Puffs }

// Clouds are soft, so they're drawn small and then enlarged, which is much quicker.
const cloud_resolution = 640

pub type Easel {
  pub readonly resolution: Int,
  pub readonly light: Light,
  backdrop: Pen,
  clouds: Pen,
  puffs: Puffs,
  rock: DrawnRock,
  lifted: Lifted? = none,
}

pub fn Easel.new(resolution: Int, light: Light) -> Easel {
  colors = colors_of(light)
  backdrop = picture_sheet(resolution)
  draw_backdrop(backdrop, colors)
  (clouds, rock) = (picture_sheet(cloud_resolution), DrawnRock(resolution, colors))
  Easel { resolution, light, backdrop, clouds, puffs: Puffs(colors.cloud), rock }
}

pub fn Easel.draw(edit self, pen: Pen, painting: Painting, sky: Sky, frame: Frame) {
  @lifted = none
  @rock.update(painting.rock)
  @draw_sky(pen, painting.cover, sky, frame)
  @rock.draw(pen)
}

// The same, while the rock with this index is being dragged from where the painting has it.
pub fn Easel.draw_dragging(
  edit self,
  pen: Pen,
  painting: Painting,
  sky: Sky,
  frame: Frame,
  index: Size,
  by: Shift,
) {
  if not (@lifted is some(it) and it.is_of(painting.rock, index)) {
    @lifted = Lifted(painting.rock, index, @resolution, colors_of(@light))
  }

  @draw_sky(pen, painting.cover, sky, frame)
  if @lifted is some(lifted) { lifted.draw(pen, by) }
}

fn Easel.draw_sky(self, pen: Pen, cover: Cover, sky: Sky, frame: Frame) {
  @clouds.clear_rect(0, 0, width, height)
  draw_puffs(@clouds, sky.marks, cover, frame, @puffs)

  pen.draw_image(@backdrop.canvas, 0, 0, width, height)
  pen.draw_image(@clouds.canvas, 0, 0, width, height)
  draw_streaks(pen, sky, cover, frame, colors_of(@light).cloud.lit)
}

// Whether the browser has wiped `pen` or any of the sheets, so that it takes a new easel to draw.
pub fn Easel.is_spoiled(self, pen: Pen) -> Bool {
  [pen, @backdrop, @clouds, @puffs.pictures].any(it => is_wiped(it))
    or @rock.is_spoiled()
    or (@lifted is some(lifted) and lifted.is_spoiled())
}
