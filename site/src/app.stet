import browser
import ./art/backdrop { draw_backdrop }
import ./art/colors { colors_of }
import ./art/mountains { draw_shape }
import ./rules/scenes

fn draw(canvas: HTMLCanvasElement) {
  pen = canvas.get_context("2d") else return
  painting = scenes.the_pass()
  colors = colors_of(painting.light)
  draw_backdrop(pen, colors)
  for shape in painting.rock.flat_map(stroke => stroke.shapes()) { draw_shape(pen, shape, colors) }
}

view Page() {
  <canvas
    width="1280"
    height="720"
    role="img"
    aria-label="The painting"
    on.mount={draw(element)}
  ></canvas>
}
