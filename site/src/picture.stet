// The canvas that shows the painting.
import browser
import ./art/easel { Easel }
import ./playback
import ./studio
import ./weather

pub view Picture() {
  <canvas
    width="1280"
    height="720"
    role="img"
    aria-label="The painting"
    on.mount={await keep_drawn(element)}
  ></canvas>
}

fn keep_drawn(canvas: HTMLCanvasElement) {
  pen = canvas.get_context("2d") else return
  var easel = Easel(canvas.width, studio.painting.light)
  loop {
    easel.draw(pen, studio.painting, weather.sky.marks, playback.frame)
    _ = await Window.next_frame()
  }
}
