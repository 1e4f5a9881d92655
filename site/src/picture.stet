// The canvas that shows the painting.
import browser
import ./art/easel { Easel }
import ./art/pen { resize }
import ./gestures
import ./playback
import ./rules/grid { height, width }
import ./studio
import ./weather

// The canvas has the least of these widths that's sharp on the screen.
const resolutions = [640, 1280, 1920]
const finest_resolution = 2560

pub view Picture() {
  var canvas: HTMLCanvasElement? = none
  var resolution = 0
  var is_cropped = false
  var easel: Easel? = none

  fn measure(element: HTMLCanvasElement) {
    // These are the picture's widths when it's as wide as the canvas, and when it's as high.
    across = F64(element.client_width)
    down = F64(element.client_height * width) / F64(height)
    (whole, filling) = (min(across, down), max(across, down))

    // Only the full screen has another shape. It's filled if that shows two thirds of the picture.
    @is_cropped = 3.0 * whole >= 2.0 * filling
    needed = (if @is_cropped { filling } else { whole }) * window.device_pixel_ratio
    @resolution = resolutions.first_where(it => F64(it) >= needed) else finest_resolution
    @canvas = element
  }

  fn draw() {
    pen = @canvas?.get_context("2d") else return
    is_ready = @easel is some(it)
      and it.resolution == @resolution
      and it.light == gestures.shown.light
      and not it.is_spoiled(pen)
    if not is_ready {
      resize(pen, @resolution)
      @easel = Easel(@resolution, gestures.shown.light)
    }

    if edit @easel is some(easel) {
      if gestures.dragged_rock is some((index, by)) {
        easel.draw_dragging(pen, studio.painting, weather.sky, playback.frame, index, by)
      } else {
        easel.draw(pen, gestures.shown, weather.sky, playback.frame)
      }
    }
  }

  task draw_each_change {
    restart on @resolution, gestures.shown, gestures.dragged_rock, weather.times_solved

    draw()
  }

  // This is a task of its own so that the painting isn't compared with itself at every frame.
  task draw_each_frame {
    restart on playback.frame

    draw()
  }

  <canvas
    class.cropped={@is_cropped}
    role="img"
    aria-label="The painting"
    on.mount={
      measure(element)
      ResizeObserver(_ => measure(element)).observe(element)
      element.on_contextrestored(_ => draw())
    }
  ></canvas>
}
