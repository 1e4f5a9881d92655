import json
import test_tabs { BrowserTab, TestColor, css }
import ./helpers {
  choose_scene, color, download_painting, hold, interrupted, is_moving, kept_painting, open_file,
  open_studio, paint, patch, settle, strengths,
}

with test_tabs

test "from an empty sky, the page says what's missing until a cloud moves" {
  set_time_limit(120s)
  tab = open_studio()
  choose_scene(tab, "Empty sky")
  sky = patch(tab, 600, 560)
  expect tab.is_visible("Draw a skyline to raise a mountain, or brush in a cloud.")
  paint(tab, "Mountain", [(1100, 200)])
  expect tab.is_visible("Now choose Cloud, and brush some in.")
  paint(tab, "Cloud", [(500, 560), (700, 560)])
  expect tab.is_visible("The air is still. Choose Wind, and draw an arrow.")
  expect color(tab, 600, 560).r > sky[0].r + 60 and not is_moving(tab, 600, 560)
  paint(tab, "Wind", [(100, 560), (300, 560)])
  expect is_moving(tab, 600, 560)
  expect not tab.is_visible("The air is still. Choose Wind, and draw an arrow.")
  tab.click("Erase cloud")
  tab.type("Size", "90")
  paint(tab, "Erase cloud", [(500, 560), (700, 560)])
  expect patch(tab, 600, 560) == sky
}

test "the cloud in a sealed hollow is still, until a pass is carved through it" {
  set_time_limit(120s)
  tab = open_studio()
  choose_scene(tab, "Sealed hollow")
  paint(tab, "Wind", [(100, 440), (1200, 440)])
  expect is_moving(tab, 150, 470) and not is_moving(tab, 640, 440)
  paint(tab, "Carve", [(300, 450), (980, 450)])
  expect is_moving(tab, 640, 440)
}

test "an arrow that's all on rock is pointed out" {
  set_time_limit(120s)
  tab = open_studio()
  expect not tab.is_visible("An arrow is buried in rock, where it can't blow.")
  paint(tab, "Wind", [(800, 300), (950, 300)])
  expect tab.is_visible("An arrow is buried in rock, where it can't blow.")
}

test "starting a new painting can be undone" {
  set_time_limit(120s)
  tab = open_studio()
  paint(tab, "Wind", [(100, 60), (300, 60)])
  choose_scene(tab, "Whirlwind")
  tab.click("Replace")
  expect strengths(tab) == ["5", "4", "2"]
  tab.click("Undo")
  expect strengths(tab) == ["2", "3", "1", "3"]
}

// Points just inside the ring's top and left walls, where a puff would first show through.
fn inner_rim(tab: BrowserTab) -> List<TestColor> {
  List.filled_by(8, i => color(tab, 870 + i * 8, 467))
    + List.filled_by(8, i => color(tab, 868, 470 + i * 8))
}

test "no moving cloud shows through the thinnest wall" {
  set_time_limit(120s)
  tab = open_studio()
  tab.click("Crags")
  tab.type("Size", "15")
  paint(tab, "Crags", [(850, 450), (940, 450), (940, 550), (850, 550), (850, 450)])
  before = inner_rim(tab)
  expect is_moving(tab, 800, 490) and inner_rim(tab) == before
}

test "a mountain follows the pointer while the clouds wait, and the drag is one step of Undo" {
  set_time_limit(120s)
  tab = open_studio()
  paint(tab, "Arrange", [(890, 250), (892, 250)])
  expect tab.is_disabled("Undo")
  (rock, sky) = (color(tab, 700, 330), color(tab, 993, 80))
  hold(tab, [(890, 250), (950, 300), (993, 213)])
  expect color(tab, 700, 330) != rock and color(tab, 993, 80) != sky
  expect not is_moving(tab, 200, 420)
  tab.pointer_up()
  settle()
  expect is_moving(tab, 200, 420)
  expect kept_painting(tab).rock.map(it => (it.shift.x, it.shift.y))
    == [(0, 0), (103, -37), (0, 0), (0, 0), (0, 0)]
  tab.click("Undo")
  expect color(tab, 700, 330) == rock and color(tab, 993, 80) == sky and tab.is_disabled("Undo")
}

test "a drag that ends where it began is no step" {
  set_time_limit(120s)
  tab = open_studio()
  for start in [(890, 250), (470, 130)] { paint(tab, "Arrange", [start, (600, 300), start]) }
  expect tab.is_disabled("Undo") and is_moving(tab, 200, 420)
}

test "a mountain over the edge comes back whole from a file, and is then the scene again" {
  set_time_limit(120s)
  tab = open_studio()
  paint(tab, "Arrange", [(890, 250), (1270, 250)])
  file = download_painting(tab)
  choose_scene(tab, "Empty sky")
  open_file(tab, file)
  tab.reload()
  expect kept_painting(tab) != Scene.pass.painting()
  paint(tab, "Arrange", [(1270, 250), (890, 250)])
  expect kept_painting(tab) == Scene.pass.painting()
  choose_scene(tab, "Whirlwind")
  expect strengths(tab) == ["5", "4", "2"]
}

test "another tool, another tab or a canceled touch puts a piece back, and says so" {
  set_time_limit(120s)
  cause = each("tool", "tab", "touch")
  tab = open_studio()
  for button in ["Pause", "Dusk", "Arrange"] { tab.click(button) }
  var expected = kept_painting(tab)
  tab.finger_down(css(".surface"), 890.0, 250.0)
  tab.finger_move(css(".surface"), 990.0, 250.0)
  match cause {
    "tool" => tab.press("4")
    "tab" => {
      expected.rock.truncate(1)
      tab.store(:local, "painting", json.encode(expected))
    }
    else => tab.cancel_touch()
  }

  if cause != "touch" { tab.finger_up() }
  expect kept_painting(tab) == expected
  expect tab.is_visible(interrupted)
}
