import test_tabs { BrowserTab, TestColor }
import ./helpers { choose_scene, color, is_moving, open_studio, paint, patch, strengths }

with test_tabs

test "from an empty sky, the page says what's missing until a cloud moves" {
  set_time_limit(120s)
  tab = open_studio()
  choose_scene(tab, "Empty sky")
  sky = patch(tab, 600, 560)
  expect tab.is_visible("Draw a skyline to raise a mountain, or brush in a cloud.")
  paint(tab, "Mountain", [(1100, 200)])
  expect tab.is_visible("Now choose Cloud, and brush some in.")
  paint(tab, "Cloud", [(500, 560), (700, 560)])
  expect tab.is_visible("The air is still. Choose Wind, and draw an arrow.")
  expect color(tab, 600, 560).r > sky[0].r + 60 and not is_moving(tab, 600, 560)
  paint(tab, "Wind", [(100, 560), (300, 560)])
  expect is_moving(tab, 600, 560)
  expect not tab.is_visible("The air is still. Choose Wind, and draw an arrow.")
  tab.click("Erase cloud")
  tab.type("Size", "90")
  paint(tab, "Erase cloud", [(500, 560), (700, 560)])
  expect patch(tab, 600, 560) == sky
}

test "the cloud in a sealed hollow is still, until a pass is carved through it" {
  set_time_limit(120s)
  tab = open_studio()
  choose_scene(tab, "Sealed hollow")
  paint(tab, "Wind", [(100, 440), (1200, 440)])
  expect is_moving(tab, 150, 470) and not is_moving(tab, 640, 440)
  paint(tab, "Carve", [(300, 450), (980, 450)])
  expect is_moving(tab, 640, 440)
}

test "an arrow that's all on rock is pointed out" {
  set_time_limit(120s)
  tab = open_studio()
  expect not tab.is_visible("An arrow is buried in rock, where it can't blow.")
  paint(tab, "Wind", [(800, 300), (950, 300)])
  expect tab.is_visible("An arrow is buried in rock, where it can't blow.")
}

test "starting a new painting can be undone" {
  set_time_limit(120s)
  tab = open_studio()
  paint(tab, "Wind", [(100, 60), (300, 60)])
  choose_scene(tab, "Whirlwind")
  tab.click("Replace")
  expect strengths(tab) == ["5", "4", "2"]
  tab.click("Undo")
  expect strengths(tab) == ["2", "3", "1", "3"]
}

// Points just inside the ring's top and left walls, where a puff would first show through.
fn inner_rim(tab: BrowserTab) -> List<TestColor> {
  List.filled_by(8, i => color(tab, 870 + i * 8, 467))
    + List.filled_by(8, i => color(tab, 868, 470 + i * 8))
}

test "no moving cloud shows through the thinnest wall" {
  set_time_limit(120s)
  tab = open_studio()
  tab.click("Crags")
  tab.type("Size", "15")
  paint(tab, "Crags", [(850, 450), (940, 450), (940, 550), (850, 550), (850, 450)])
  before = inner_rim(tab)
  expect is_moving(tab, 800, 490) and inner_rim(tab) == before
}
