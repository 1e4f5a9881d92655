import json
import test_tabs { BrowserTab, TestColor }
import ./helpers { choose_scene, color, kept_painting, open_file, open_studio, paint, settle }
import ./rules/point { Point }
import ./rules/rock { Pixels }
import ./rules/painting { Brush, Painting, Tool }
import ./rules/layers { pixels_of }
import ./rules/piece { move_piece }
import ./rules/shift { Shift }
import ./rules/stack { send_to }
import ./rules/stroke { stroke_through }

with test_tabs

fn rock_in(tab: BrowserTab) -> Pixels { pixels_of(kept_painting(tab).rock) }

// How many of the pixels within `distance` of this one are rock.
fn rock_near(rock: Pixels, x: Int, y: Int, distance: Int) -> Int {
  var count = 0
  for across in x - distance..=x + distance {
    for down in y - distance..=y + distance {
      if rock.has(Point(across, down)) { count += 1 }
    }
  }

  count
}

// Pixels on both sides of the rock's edge, but clear of the blur at the edge itself.
fn along_the_edge(rock: Pixels) -> List<Point> {
  var found = List<Point>()
  for x in 8..1272 by 5 {
    for y in 8..712 by 5 {
      if rock_near(rock, x, y, 2) is 0 | 25 and rock_near(rock, x, y, 4) is not 0 | 81 {
        found.push(Point(x, y))
      }
    }
  }

  found
}

fn colors_at(tab: BrowserTab, pixels: [Point]) -> List<TestColor> {
  pixels.map(pixel => color(tab, pixel.x, pixel.y))
}

// The mountain's foot is below the picture, so that there's no haze, which isn't rock.
test "the rock on the canvas is the rock that stops the clouds, after cuts and an undo" {
  set_time_limit(5m)
  tab = open_studio()
  choose_scene(tab, "Empty sky")
  paint(tab, "Mountain", [(300, 660), (380, 500), (450, 600)])
  paint(tab, "Crags", [(600, 200), (800, 260)])
  paint(tab, "Carve", [(700, 150), (700, 320)])
  paint(tab, "Carve", [(380, 620)])
  paint(tab, "Crags", [(1000, 100)])
  undone = along_the_edge(rock_in(tab)).filter(pixel => pixel.x > 900)
  tab.click("Undo")
  paint(tab, "Crags", [(400, 640)])
  expect_rock_as_kept(tab, undone)
}

test "the canvas shows arranged rock where it stops the clouds, with its own holes" {
  set_time_limit(5m)
  var painting = Painting.blank(:noon)
  for (tool, corners) in [
    (Tool.crags, [(500, 200), (700, 200)]),
    (Tool.crags, [(0, 400), (200, 400)]),
    (Tool.carve, [(600, 200), (60, 400)]),
    (Tool.crags, [(900, 500), (910, 500)]),
  ] {
    painting.apply(
      Brush { tool, size: if tool == :carve { 20 } else { 40 } },
      stroke_through(corners),
    )
  }

  move_piece(edit painting.rock, 1, Shift(471, -177))
  move_piece(edit painting.rock, 3, Shift(-601, -187))
  send_to(edit painting.rock, 3, :back)
  tab = open_studio()
  open_file(tab, json.encode(painting))
  paint(tab, "Carve", [(660, 250)])
  paint(tab, "Crags", [(700, 290)])
  expect_rock_as_kept(tab, [])
}

fn expect_rock_as_kept(tab: BrowserTab, also_at: [Point]) {
  rock = rock_in(tab)
  pixels = along_the_edge(rock) + also_at
  expect pixels.count(pixel => rock.has(pixel)) > 100
  expect pixels.count(pixel => not rock.has(pixel)) > 100
  painted = colors_at(tab, pixels)
  choose_scene(tab, "Empty sky")
  tab.click("Replace")
  settle()
  for index, sky in colors_at(tab, pixels) {
    expect (painted[index] != sky) == rock.has(pixels[index])
  }
}
