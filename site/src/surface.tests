import json
import test_tabs { BrowserTab, css }
import ./helpers { choose_scene, kept_painting, open_studio, paint }
import ./rules/painting { Painting }
import ./rules/point { Point }

with test_tabs

const at_limit = "This stroke has reached its limit. Lift the brush, and start another."

// Back and forth across the sky, in level rows that are 40 apart. Eighteen of them fill it.
fn scribble(rows: Int) -> List<(Int, Int)> {
  List.filled_by(rows * 2, at => (if at % 4 is 0 | 3 { 20 } else { 1260 }, 20 + at / 2 * 40))
}

fn open_empty_sky() -> BrowserTab {
  tab = open_studio()
  tab.click("Pause")
  choose_scene(tab, "Empty sky")
  tab
}

fn notices(tab: BrowserTab) -> Int { tab.screen().split_text(at_limit).list().size - 1 }

// How thick the cloud is down the line x = 650.
fn cloud_between(tab: BrowserTab, top: Int, bottom: Int) -> List<Int> {
  cover = kept_painting(tab).cover
  List.filled_by((bottom - top) / 20, row => cover.at(32, top / 20 + row))
}

test "a scribble over the whole sky is one even coat of cloud, and one step of Undo" {
  set_time_limit(120s)
  tab = open_empty_sky()
  paint(tab, "Cloud", scribble(18))
  for top in [100, 500] {
    expect cloud_between(tab, top, top + 200).all(it => 55 <= it <= 58)
  }

  expect notices(tab) == 0
  tab.click("Undo")
  expect kept_painting(tab).cover.is_clear()
}

test "a scribble erases a whole sky of cloud" {
  set_time_limit(120s)
  tab = open_empty_sky()
  patches = json.encode(List.filled(64 * 36, 100))
  tab.store(
    :local,
    "painting",
    `{"rock":[],"arrows":[],"light":"noon","cover":{"patches":` + patches + "}}",
  )
  expect cloud_between(tab, 0, 720).all(it => it == 100)
  paint(tab, "Erase cloud", scribble(18))
  expect cloud_between(tab, 0, 720).all(it => it == 0)
}

test "a scribble of crags stops at its limit, and the page says so once" {
  set_time_limit(5m)
  (rows, end, said) = each((10, Point(20, 380), 0), (18, Point(260, 460), 1))
  tab = open_empty_sky()
  tab.type("Size", "15")
  paint(tab, "Crags", scribble(rows))
  [crags] = kept_painting(tab).rock else panic("there should be one stroke of rock")
  expect crags.points[crags.points.size - 1].distance_to(end) < 12.0
  expect notices(tab) == said
}
