import json
import test_tabs { BrowserTab, TestColor, css, open_blank_tab, wait }
import ./rules/painting { Painting }

pub const interrupted = "That stroke was interrupted, so it painted nothing."

pub fn open_studio() -> BrowserTab { load_studio(open_blank_tab()) }

pub fn open_with_kept(painting: Painting) -> BrowserTab {
  tab = open_blank_tab()
  tab.store(:local, "painting", json.encode(painting))
  load_studio(tab)
}

pub fn open_on_screen(across: Int, down: Int, is_touched: Bool = true) -> BrowserTab {
  tab = open_blank_tab()
  if is_touched { tab.add_touch_screen() }
  tab.resize(across, down)
  load_studio(tab)
}

// Drawing is slow without a GPU, so the tests' screen shows five frames a second.
fn load_studio(tab: BrowserTab) -> BrowserTab {
  tab.set_frame_rate(5)
  tab.visit("/")
  settle()
  tab
}

// The loop is paused, and choosing the sky is the one step of Undo.
pub fn open_empty_sky() -> BrowserTab {
  tab = open_studio()
  tab.click("Pause")
  choose_scene(tab, "Empty sky")
  tab
}

// Waits for the wind to be solved.
pub fn settle() { wait(20ms) }

// Presses at the first of these pixels of the picture, and drags through the rest.
pub fn hold(tab: BrowserTab, corners: [(Int, Int)]) {
  for index, (x, y) in corners {
    tab.point_at(css(".surface"), F64(x), F64(y))
    if index == 0 { tab.pointer_down() }
  }
}

pub fn paint(tab: BrowserTab, tool: Str, corners: [(Int, Int)]) {
  tab.click(tool)
  hold(tab, corners)
  tab.pointer_up()
  settle()
}

pub fn color(tab: BrowserTab, x: Int, y: Int) -> TestColor {
  scale = tab.bounding_box(css("canvas")).width / 1280.0
  tab.color_at(css("canvas"), F64(x) * scale, F64(y) * scale)
}

// The colors at and around a pixel, which won't all stay the same if cloud is moving there.
pub fn patch(tab: BrowserTab, x: Int, y: Int) -> List<TestColor> {
  [(0, 0), (-14, -9), (14, -9), (-14, 9), (14, 9)].map(((dx, dy)) => color(tab, x + dx, y + dy))
}

pub fn difference(a: [TestColor], b: [TestColor]) -> Int {
  var total = 0
  for index, it in a { total += (it.g - b[index].g).abs() }
  total
}

pub fn is_moving(tab: BrowserTab, x: Int, y: Int) -> Bool {
  before = patch(tab, x, y)
  wait(1s)
  patch(tab, x, y) != before
}

pub fn strengths(tab: BrowserTab) -> List<Text> { tab.texts(css(".arrow text")) }

// The newest comes first.
pub fn notices(tab: BrowserTab) -> List<Text> { tab.texts(css(".toast span")) }

pub fn choose_scene(tab: BrowserTab, scene: Str) {
  tab.click("New")
  tab.click(scene)
  settle()
}

// Gives what's in the painting's file.
pub fn download_painting(tab: BrowserTab) -> ignorable List<u8> {
  for button in ["Save", "Painting, to open again"] { tab.click(button) }
  file = tab.downloads().last() else panic("nothing was saved")
  file.body
}

pub fn open_file(tab: BrowserTab, contents: [u8]) {
  tab.add_file("mine.json", "application/json", contents)
  tab.type(css("input[type=file]"), "mine.json")
  settle()
}

pub fn kept_painting(tab: BrowserTab) -> Painting {
  text = tab.stored(:local, "painting") else panic("nothing has been painted")
  json.decode<Painting>(text)
}
