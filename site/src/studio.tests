import json
import test_tabs
import ./helpers {
  choose_scene, color, download_painting, hold, is_moving, kept_painting, notices, open_file,
  open_studio, open_with_kept, paint, patch, settle, strengths,
}
import ./rules/painting { Brush }
import ./rules/stroke { stroke_through }

with test_tabs

test "from an empty sky, the page says what's missing until a cloud moves" {
  set_time_limit(120s)
  tab = open_studio()
  choose_scene(tab, "Empty sky")
  sky = patch(tab, 600, 560)
  expect tab.is_visible("Draw a skyline to raise a mountain, or brush in a cloud.")
  paint(tab, "Mountain", [(1100, 200)])
  expect tab.is_visible("Now choose Cloud, and brush some in.")
  paint(tab, "Cloud", [(500, 560), (700, 560)])
  expect tab.is_visible("The air is still. Choose Wind, and draw an arrow.")
  expect color(tab, 600, 560).r > sky[0].r + 60 and not is_moving(tab, 600, 560)
  paint(tab, "Wind", [(100, 560), (300, 560)])
  expect is_moving(tab, 600, 560)
  expect not tab.is_visible("The air is still. Choose Wind, and draw an arrow.")
  tab.click("Erase cloud")
  tab.type("Size", "90")
  paint(tab, "Erase cloud", [(500, 560), (700, 560)])
  expect patch(tab, 600, 560) == sky
}

test "starting a new painting can be undone" {
  set_time_limit(120s)
  tab = open_studio()
  paint(tab, "Wind", [(100, 60), (300, 60)])
  choose_scene(tab, "Whirlwind")
  tab.click("Replace")
  expect strengths(tab) == ["5", "4", "2"]
  tab.click("Undo")
  expect strengths(tab) == ["2", "3", "1", "3"]
}

test "Undo goes back just 100 steps" {
  set_time_limit(5m)
  tab = open_with_kept(Scene.blank.painting())
  for click in 0..101 {
    tab.click(if click % 2 == 0 { "Dusk" } else { "Ink" })
  }

  for _ in 0..100 {
    expect tab.is_enabled("Undo")
    tab.click("Undo")
  }

  expect tab.is_disabled("Undo") and tab.attribute("Dusk", "aria-pressed") == "true"
}

test "a 41st arrow is refused, and the page says why" {
  set_time_limit(120s)
  var full = Scene.pass.painting()
  for x in 0..37 {
    full.apply(Brush { tool: :wind }, stroke_through([(x * 30, 10), (x * 30, 40)]))
  }

  tab = open_studio()
  open_file(tab, json.encode(full))
  paint(tab, "Wind", [(100, 400), (400, 400)])
  expect kept_painting(tab) == full and strengths(tab).size == 40
  expect notices(tab) == ["A painting holds 40 arrows. Erase one to draw another."]
}

test "a mountain follows the pointer while the clouds wait, and the drag is one step of Undo" {
  set_time_limit(120s)
  tab = open_studio()
  paint(tab, "Arrange", [(890, 250), (892, 250)])
  expect tab.is_disabled("Undo")
  (rock, sky) = (color(tab, 700, 330), color(tab, 993, 80))
  hold(tab, [(890, 250), (950, 300), (993, 213)])
  expect color(tab, 700, 330) != rock and color(tab, 993, 80) != sky
  expect not is_moving(tab, 200, 420)
  tab.pointer_up()
  settle()
  expect is_moving(tab, 200, 420)
  expect kept_painting(tab).rock.map(it => (it.shift.x, it.shift.y))
    == [(0, 0), (103, -37), (0, 0), (0, 0), (0, 0)]
  tab.click("Undo")
  expect color(tab, 700, 330) == rock and color(tab, 993, 80) == sky and tab.is_disabled("Undo")
}

test "a mountain over the edge comes back whole from a file, and is then the scene again" {
  set_time_limit(120s)
  tab = open_studio()
  paint(tab, "Arrange", [(890, 250), (1270, 250)])
  file = download_painting(tab)
  choose_scene(tab, "Empty sky")
  open_file(tab, file)
  tab.reload()
  expect kept_painting(tab) != Scene.pass.painting()
  paint(tab, "Arrange", [(1270, 250), (890, 250)])
  expect kept_painting(tab) == Scene.pass.painting()
  choose_scene(tab, "Whirlwind")
  expect strengths(tab) == ["5", "4", "2"]
}
