// The wind, as the canvas shows it.
import test_tabs { BrowserTab, TestColor }
import ./helpers { choose_scene, color, difference, is_moving, open_studio, paint }

with test_tabs

fn row_of_cloud(tab: BrowserTab, frame: Int, shift: Int) -> List<TestColor> {
  tab.type("Frame", "{frame}")
  List.filled_by(16, index => color(tab, 450 + index * 23 + shift, 560))
}

test "at full strength, a cloud's texture moves eight pixels downwind in two frames" {
  set_time_limit(120s)
  tab = open_studio()
  choose_scene(tab, "Empty sky")
  paint(tab, "Cloud", [(300, 560), (1000, 560)])
  tab.click("Wind")
  tab.type("Strength", "10")
  paint(tab, "Wind", [(900, 100), (700, 100)])
  first = row_of_cloud(tab, 1, 0)
  downwind = difference(first, row_of_cloud(tab, 3, -8))
  for shift in [-16, 0, 8] {
    expect difference(first, row_of_cloud(tab, 3, shift)) > 2 * downwind
  }
}

fn cloud_under_arrow(tab: BrowserTab, frame: Int, shift: Int) -> List<TestColor> {
  tab.type("Frame", "{frame}")
  List.filled_by(18, index => color(tab, 600 + index % 6 * 15 + shift, 345 + index / 6 * 15))
}

test "under a short strong arrow, the cloud's texture moves against a long weak one" {
  set_time_limit(120s)
  tab = open_studio()
  choose_scene(tab, "Empty sky")
  paint(tab, "Cloud", [(300, 360), (1000, 360)])
  tab.click("Wind")
  tab.type("Strength", "5")
  paint(tab, "Wind", [(1100, 360), (200, 360)])
  tab.type("Strength", "10")
  paint(tab, "Wind", [(560, 360), (720, 360)])

  // That's about a pixel a frame.
  first = cloud_under_arrow(tab, 1, 0)
  rightward = difference(first, cloud_under_arrow(tab, 9, 8))
  for shift in [-8, 0] {
    expect difference(first, cloud_under_arrow(tab, 9, shift)) > 2 * rightward
  }
}

test "the cloud in a sealed hollow is still, until a pass is carved through it" {
  set_time_limit(120s)
  tab = open_studio()
  choose_scene(tab, "Sealed hollow")
  paint(tab, "Wind", [(100, 440), (1200, 440)])
  expect is_moving(tab, 150, 470) and not is_moving(tab, 640, 440)
  paint(tab, "Carve", [(300, 450), (980, 450)])
  expect is_moving(tab, 640, 440)
}

// Points just inside the ring's top and left walls, where a puff would first show through.
fn inner_rim(tab: BrowserTab) -> List<TestColor> {
  List.filled_by(8, i => color(tab, 870 + i * 8, 467))
    + List.filled_by(8, i => color(tab, 868, 470 + i * 8))
}

test "no moving cloud shows through the thinnest wall" {
  set_time_limit(120s)
  tab = open_studio()
  tab.click("Crags")
  tab.type("Size", "15")
  paint(tab, "Crags", [(850, 450), (940, 450), (940, 550), (850, 550), (850, 450)])
  before = inner_rim(tab)
  expect is_moving(tab, 800, 490) and inner_rim(tab) == before
}

test "an arrow that's all on rock is pointed out" {
  set_time_limit(120s)
  tab = open_studio()
  expect not tab.is_visible("An arrow is buried in rock, where it can't blow.")
  paint(tab, "Wind", [(800, 300), (950, 300)])
  expect tab.is_visible("An arrow is buried in rock, where it can't blow.")
}
