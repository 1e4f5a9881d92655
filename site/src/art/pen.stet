// Helpers for drawing on a canvas in the picture's own pixels, whatever size the canvas is.
import browser
import ../rules/grid { height, width }
import ../rules/vector { Vector }

pub type Pen = CanvasRenderingContext2D

// A canvas that isn't on the page.
pub fn sheet(across: Int, down: Int) -> Pen {
  canvas = document.create_element("canvas")
  pen = canvas.get_context("2d") else panic("a new canvas has a 2D context")
  prepare(pen, across, down)
  pen
}

fn prepare(pen: Pen, across: Int, down: Int) {
  pen.canvas.width = across
  pen.canvas.height = down
  pen.line_join = :round
}

// A browser wipes a canvas when the graphics card is reset. That also resets its pen, which then
// no longer has the round joins that every pen here is given.
pub fn is_wiped(pen: Pen) -> Bool { pen.line_join != :round }

// A sheet for the whole picture, which is this many pixels wide.
pub fn picture_sheet(resolution: Int) -> Pen {
  pen = sheet(1, 1)
  resize(pen, resolution)
  pen
}

pub fn resize(pen: Pen, resolution: Int) {
  prepare(pen, resolution, resolution * height / width)
  pen.scale(F64(resolution) / F64(width), F64(resolution) / F64(width))
}

pub fn follow(pen: Pen, line: [Vector]) {
  pen.begin_path()
  for place in line { pen.line_to(place.x, place.y) }
}

pub fn fill_outline(pen: Pen, outline: [Vector]) {
  follow(pen, outline)
  pen.fill()
}

// A gradient from `top` down to `bottom`, through evenly spaced colors.
pub fn wash(pen: Pen, top: F64, bottom: F64, stops: [Text]) -> CanvasGradient {
  gradient = pen.create_linear_gradient(0, top, 0, bottom)
  for index, color in stops {
    gradient.add_color_stop(F64(index) / F64(stops.size - 1), color)
  }

  gradient
}
