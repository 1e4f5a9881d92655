// Puts a frame together, at one resolution. The still layers are kept until the painting changes.
import browser
import ../rules/cycle { Frame }
import ../rules/grid { height, width }
import ../rules/painting { Light, Painting }
import ../rules/sky { Mark }
import ../rules/terrain { RockStroke }
import ./backdrop { draw_backdrop }
import ./clouds { draw_puffs, draw_streaks }
import ./colors { colors_of }
import ./mountains { draw_shape }
import ./pen { Pen, layer }
import ./puffs { Puffs }

// Clouds are soft, so they're drawn small and then enlarged, which is much quicker.
const cloud_resolution = 640

pub type Easel {
  pub readonly resolution: Int,
  pub readonly light: Light,
  backdrop: Pen,
  clouds: Pen,
  rock: Pen,
  puffs: Puffs,
  drawn_rock: List<RockStroke> = [],
}

pub fn Easel.new(resolution: Int, light: Light) -> Easel {
  colors = colors_of(light)
  backdrop = layer(resolution)
  draw_backdrop(backdrop, colors)
  (clouds, rock) = (layer(cloud_resolution), layer(resolution))
  Easel { resolution, light, backdrop, clouds, rock, puffs: Puffs(colors.cloud) }
}

pub fn Easel.draw(edit self, pen: Pen, painting: Painting, marks: [Mark], frame: Frame) {
  @update_rock(painting.rock)
  @clouds.clear_rect(0, 0, width, height)
  draw_puffs(@clouds, marks, painting.cover, frame, @puffs)

  pen.draw_image(@backdrop.canvas, 0, 0, width, height)
  pen.draw_image(@clouds.canvas, 0, 0, width, height)
  draw_streaks(pen, marks, painting.cover, frame, colors_of(@light).cloud.lit)
  pen.draw_image(@rock.canvas, 0, 0, width, height)
}

// Usually strokes have only been added, and then just those are drawn.
fn Easel.update_rock(edit self, strokes: [RockStroke]) {
  if strokes[..min(@drawn_rock.size, strokes.size)] != @drawn_rock {
    @rock.clear_rect(0, 0, width, height)
    @drawn_rock.clear()
  }

  for stroke in strokes[@drawn_rock.size..] {
    for shape in stroke.shapes() { draw_shape(@rock, shape, colors_of(@light)) }
    @drawn_rock.push(stroke)
  }
}
