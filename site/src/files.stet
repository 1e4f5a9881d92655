// Saves a painting as a file, and opens one.
import browser
import json
import widgets/toasts
import ./rules/painting { Painting }
import ./studio

const name = "wind-through-the-pass"

pub fn save_painting() {
  Files.download(File([json.encode(studio.painting)], "{name}.json"))
}

pub action open_painting(file: File) {
  restart if running

  text = await Files.read_text(file)
  if text is some(it) and json.try_decode<Painting>(it) is some(painting) {
    studio.start_from(painting)
  } else {
    toasts.show("That file isn't a painting from this page.", kind: :error)
  }
}
