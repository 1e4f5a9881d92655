import test_tabs { BrowserTab, TestColor, css, open_blank_tab, wait }
import ./helpers { choose_scene, color, is_moving, open_studio, paint, patch, settle, strengths }

with test_tabs

fn counter(tab: BrowserTab) -> Text { tab.texts(css(".counter"))[0] }

fn clouds_at(tab: BrowserTab, frame: Int) -> List<TestColor> {
  tab.type("Frame", "{frame}")
  [(200, 420), (560, 400), (850, 500), (1100, 470)].flat_map(((x, y)) => patch(tab, x, y))
}

fn difference(a: [TestColor], b: [TestColor]) -> Int {
  var total = 0
  for index, it in a { total += (it.g - b[index].g).abs() }
  total
}

test "the loop plays thirty frames a second, and after eight seconds shows the same picture" {
  set_time_limit(120s)
  tab = open_studio()
  tab.set_frame_rate(4)
  wait(1s)
  (frame, first) = (tab.value("Frame").to_int() else 0, patch(tab, 200, 420))
  wait(4s)
  expect counter(tab) == "Frame {frame + 120} of 240" and patch(tab, 200, 420) != first
  wait(4s)
  expect counter(tab) == "Frame {frame} of 240" and patch(tab, 200, 420) == first
}

test "the step from the last frame to the first is as small as another" {
  set_time_limit(120s)
  tab = open_studio()
  (last, first, second) = (clouds_at(tab, 240), clouds_at(tab, 1), clouds_at(tab, 2))
  expect 0 < difference(last, first) < 2 * difference(first, second)
  expect difference(first, clouds_at(tab, 100)) > 4 * difference(last, first)
}

test "pausing or choosing a frame holds the picture, until it's played again" {
  set_time_limit(120s)
  tab = open_studio()
  tab.click("Pause")
  expect not is_moving(tab, 200, 420)
  tab.click("Play")
  expect is_moving(tab, 200, 420)
  tab.type("Frame", "240")
  expect not is_moving(tab, 200, 420) and counter(tab) == "Frame 240 of 240"
}

test "the loop starts paused for someone who has asked for less motion" {
  set_time_limit(120s)
  tab = open_blank_tab()
  tab.set_reduced_motion(true)
  tab.visit("/")
  settle()
  expect tab.is_visible("Play") and not is_moving(tab, 200, 420)
}

test "a light recolors the sun and the rock, and can be undone" {
  set_time_limit(120s)
  tab = open_studio()
  snow = color(tab, 527, 493)
  tab.click("Ink")
  expect color(tab, 190, 136).g < 100 and color(tab, 527, 493).r < 100
  tab.click("Undo")
  expect color(tab, 190, 136).g > 200 and color(tab, 527, 493) == snow
}

test "arrows can be hidden, but show while a wind tool is in hand" {
  set_time_limit(120s)
  tab = open_studio()
  tab.click("Arrows")
  expect strengths(tab).is_empty()
  tab.click("Erase wind")
  expect strengths(tab) == ["2", "3", "1"]
}

fn row_of_cloud(tab: BrowserTab, frame: Int, shift: Int) -> List<TestColor> {
  tab.type("Frame", "{frame}")
  List.filled_by(16, index => color(tab, 450 + index * 23 + shift, 560))
}

test "at full strength, a cloud's texture moves eight pixels downwind in two frames" {
  set_time_limit(120s)
  tab = open_studio()
  choose_scene(tab, "Empty sky")
  paint(tab, "Cloud", [(300, 560), (1000, 560)])
  tab.click("Wind")
  tab.type("Strength", "10")
  paint(tab, "Wind", [(900, 100), (700, 100)])
  first = row_of_cloud(tab, 1, 0)
  downwind = difference(first, row_of_cloud(tab, 3, -8))
  for shift in [-16, 0, 8] {
    expect difference(first, row_of_cloud(tab, 3, shift)) > 2 * downwind
  }
}

fn cloud_under_arrow(tab: BrowserTab, frame: Int, shift: Int) -> List<TestColor> {
  tab.type("Frame", "{frame}")
  List.filled_by(18, index => color(tab, 600 + index % 6 * 15 + shift, 345 + index / 6 * 15))
}

test "under a short strong arrow, the cloud's texture moves against a long weak one" {
  set_time_limit(120s)
  tab = open_studio()
  choose_scene(tab, "Empty sky")
  paint(tab, "Cloud", [(300, 360), (1000, 360)])
  tab.click("Wind")
  tab.type("Strength", "5")
  paint(tab, "Wind", [(1100, 360), (200, 360)])
  tab.type("Strength", "10")
  paint(tab, "Wind", [(560, 360), (720, 360)])

  // That's about a pixel a frame.
  first = cloud_under_arrow(tab, 1, 0)
  rightward = difference(first, cloud_under_arrow(tab, 9, 8))
  for shift in [-8, 0] {
    expect difference(first, cloud_under_arrow(tab, 9, shift)) > 2 * rightward
  }
}
