// Saves a painting or one of its frames as a file, and opens a painting.
import browser
import json
import ./art/easel { Easel }
import ./art/pen { picture_sheet }
import ./notices
import ./replacing
import ./rules/cycle { Frame }
import ./rules/painting { Painting }
import ./studio
import ./weather

const still_resolution = 2560

pub fn offer(contents: Blob, extension: Str) {
  Files.download(File([contents], "wind-through-the-pass.{extension}"))
}

pub fn save_painting() {
  offer(Blob([json.encode(studio.painting)]), "json")
  replacing.note_filed()
}

pub action save_still(frame: Frame) {
  skip if running

  painting = studio.painting
  sky = await weather.solved(painting.rock, painting.arrows)
  pen = picture_sheet(still_resolution)
  var easel = Easel(still_resolution, painting.light)
  easel.draw(pen, painting, sky, frame)
  picture = await png_of(pen.canvas) catch _ {
    notices.give("This browser couldn't make the picture.", kind: :error)
    return
  }

  offer(picture, "png")
}

// This goes by way of an offscreen canvas, whose answer is a promise that a page test can wait for.
fn png_of(canvas: HTMLCanvasElement) -> Blob {
  offscreen = OffscreenCanvas(canvas.width, canvas.height)
  pen = offscreen.get_context("2d") else panic("a new canvas has a 2D context")
  pen.draw_image(canvas, 0, 0)
  await offscreen.convert_to_blob()
}

pub action open_painting(file: File) {
  restart if running

  text = await Files.read_text(file)
  if text is some(it) and json.try_decode<Painting>(it) is some(painting) {
    replacing.replace_with(painting, is_from_file: true)
  } else {
    notices.give("That file isn't a painting from this page.", kind: :error)
  }
}
