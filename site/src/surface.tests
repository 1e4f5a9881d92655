import json
import test_tabs { BrowserTab, css }
import ./helpers {
  choose_scene, hold, kept_painting, notices, open_empty_sky, open_studio, paint, strengths,
}
import ./rules/painting { Tool }
import ./rules/point { Point }
import ./rules/scenes { Scene }
import ./toolbox { label_of }

with test_tabs

const at_limit = "This stroke has reached its limit. Lift the brush, and start another."

// Back and forth across the sky, in level rows that are 40 apart. Eighteen of them fill it.
fn scribble(rows: Int) -> List<(Int, Int)> {
  List.filled_by(rows * 2, at => (if at % 4 is 0 | 3 { 20 } else { 1260 }, 20 + at / 2 * 40))
}

// How thick the cloud is down the line x = 650.
fn cloud_between(tab: BrowserTab, top: Int, bottom: Int) -> List<Int> {
  cover = kept_painting(tab).cover
  List.filled_by((bottom - top) / 20, row => cover.at(32, top / 20 + row))
}

test "a scribble over the whole sky is one even coat of cloud, and one step of Undo" {
  set_time_limit(120s)
  tab = open_empty_sky()
  paint(tab, "Cloud", scribble(18))
  for top in [100, 500] {
    expect cloud_between(tab, top, top + 200).all(it => 55 <= it <= 58)
  }

  expect notices(tab).is_empty()
  tab.click("Undo")
  expect kept_painting(tab).cover.is_clear()
}

test "a scribble erases a whole sky of cloud" {
  set_time_limit(120s)
  tab = open_empty_sky()
  patches = json.encode(List.filled(64 * 36, 100))
  tab.store(
    :local,
    "painting",
    `{"rock":[],"arrows":[],"light":"noon","cover":{"patches":` + patches + "}}",
  )
  expect cloud_between(tab, 0, 720).all(it => it == 100)
  paint(tab, "Erase cloud", scribble(18))
  expect cloud_between(tab, 0, 720).all(it => it == 0)
}

test "a scribble of crags stops at its limit, and the page says so once" {
  set_time_limit(5m)
  (rows, end, is_stopped) = each((10, Point(20, 380), false), (18, Point(260, 460), true))
  tab = open_empty_sky()
  tab.type("Size", "15")
  paint(tab, "Crags", scribble(rows))
  [crags] = kept_painting(tab).rock else panic("there should be one stroke of rock")
  expect crags.points[crags.points.size - 1].distance_to(end) < 12.0
  expect notices(tab) == if is_stopped { [at_limit] } else { [] }
}

// The stroke goes on to the first scene's highest arrow, and then to a thin cloud.
test "with any tool, the end of a long stroke is painted, or the page has said that it stopped" {
  set_time_limit(5m)
  tool = each(Tool.all.filter(it => it != :arrange))
  tab = open_studio()
  for button in ["Pause", label_of(tool)] { tab.click(button) }
  hold(tab, List.filled_by(15, lap => (20 + lap % 2 * 1240, 20)) + [(470, 135), (620, 260)])
  expect notices(tab) == if tool is :cloud | :erase_cloud | :erase_wind { [] } else { [at_limit] }
  tab.pointer_up()

  (before, after) = (Scene.pass.painting(), kept_painting(tab))
  match tool {
    :cloud => expect after.cover.at(30, 12) > before.cover.at(30, 12)
    :erase_cloud => expect after.cover.at(30, 12) == 0 < before.cover.at(30, 12)
    :erase_wind => expect strengths(tab) == ["2", "3"]
    :wind => expect after.arrows[before.arrows.size].points.size == 2500
    :mountain | :crags | :carve => expect after.rock[before.rock.size].points.size == 2500
    :arrange => panic("it paints no stroke")
  }
}

test "the chosen piece is marked until something lets go of it" {
  set_time_limit(120s)
  tab = open_studio()
  for button in ["Pause", "Dusk", "Arrows"] { tab.click(button) }
  for cause in ["escape", "2", "ctrl+z", "ctrl+shift+z", "sky", "haze", "scene"] {
    paint(tab, "Arrange", [(470, 130)])
    expect tab.texts(css(".chosen")) == ["1"] and strengths(tab).size == 3
    paint(tab, "Arrange", [(890, 250)])
    expect tab.count(css(".chosen")) == 1 and tab.count(css(".chosen.rock")) == 1
    match cause {
      "sky" => paint(tab, "Arrange", [(150, 60)])
      "haze" => paint(tab, "Arrange", [(890, 385)])
      "scene" => choose_scene(tab, "The pass")
      else => tab.press(cause)
    }

    expect tab.count(css(".chosen")) == 0
  }
}

test "the mark of chosen rock goes along with it" {
  set_time_limit(120s)
  tab = open_studio()
  tab.click("Pause")
  paint(tab, "Arrange", [(890, 250)])
  edge = tab.attribute(css(".chosen .shadow"), "d")
  hold(tab, [(890, 250), (1270, 213)])
  expect tab.attribute(css(".chosen"), "transform") == "translate(380 -37)"
  tab.pointer_up()
  expect tab.attribute(css(".chosen"), "transform") == "translate(380 -37)"
  expect tab.attribute(css(".chosen .shadow"), "d") == edge
}
