// The canvas that shows the painting.
import browser
import ./art/easel { Easel }
import ./art/pen { resize }
import ./playback
import ./studio
import ./weather

// The canvas has the least of these widths that's sharp on the screen.
const resolutions = [640, 1280, 1920]
const finest_resolution = 2560

pub view Picture() {
  var canvas: HTMLCanvasElement? = none
  var resolution = 0
  var easel: Easel? = none

  fn measure(element: HTMLCanvasElement) {
    needed = F64(element.client_width) * window.device_pixel_ratio
    @resolution = resolutions.first_where(it => F64(it) >= needed) else finest_resolution
    @canvas = element
  }

  fn draw() {
    pen = @canvas?.get_context("2d") else return
    is_ready = @easel is some(it)
      and it.resolution == @resolution
      and it.light == studio.shown.light
      and not it.is_spoiled(pen)
    if not is_ready {
      resize(pen, @resolution)
      @easel = Easel(@resolution, studio.shown.light)
    }

    if edit @easel is some(easel) { easel.draw(pen, studio.shown, weather.sky, playback.frame) }
  }

  task draw_each_change {
    restart on @resolution, studio.shown, weather.times_solved

    draw()
  }

  // This is a task of its own so that the painting isn't compared with itself at every frame.
  task draw_each_frame {
    restart on playback.frame

    draw()
  }

  <canvas
    role="img"
    aria-label="The painting"
    on.mount={
      measure(element)
      ResizeObserver(_ => measure(element)).observe(element)
      element.on_contextrestored(_ => draw())
    }
  ></canvas>
}
