import test_tabs { becomes_true, css }
import ./helpers { choose_scene, color, hold, is_moving, open_studio, paint, settle, strengths }

with test_tabs

test "README.md's example makes a video of cloud going round a mountain" {
  set_time_limit(5m)
  tab = open_studio()
  choose_scene(tab, "Empty sky")
  paint(tab, "Mountain", [(580, 380), (640, 280), (700, 380)])
  tab.click("Cloud")
  tab.type("Size", "90")
  for y in [280, 460] { paint(tab, "Cloud", [(10, y), (1270, y)]) }
  paint(tab, "Wind", [(60, 370), (380, 370)])
  expect is_moving(tab, 640, 240) and is_moving(tab, 640, 515) and not is_moving(tab, 640, 400)
  for button in ["Save", "Looping video, 640 × 360", "Make the video"] { tab.click(button) }
  expect becomes_true(2m, () => not tab.is_visible("Making the video"))
  expect tab.downloads().map(file => copy file.name) == ["wind-through-the-pass.webm"]
}

test "the clouds move, and the mountains don't" {
  set_time_limit(120s)
  tab = open_studio()
  expect is_moving(tab, 200, 420)
  expect not is_moving(tab, 542, 515)
}

test "a mountain grows under the pointer, and can be carved, undone and redone" {
  set_time_limit(120s)
  tab = open_studio()
  sky = color(tab, 500, 80)
  expect tab.is_disabled("Undo")
  hold(tab, [(460, 60), (500, 20), (540, 60)])
  rock = color(tab, 500, 80)
  tab.pointer_up()
  expect rock != sky and color(tab, 500, 80) == rock
  paint(tab, "Carve", [(500, 80)])
  expect color(tab, 500, 80) == sky
  tab.click("Undo")
  expect color(tab, 500, 80) == rock
  tab.click("Undo")
  expect color(tab, 500, 80) == sky and tab.is_disabled("Undo")
  tab.click("Redo")
  expect color(tab, 500, 80) == rock
}

test "the clouds wait while rock is being painted in their way" {
  set_time_limit(120s)
  tab = open_studio()
  hold(tab, [(900, 440), (940, 480)])
  expect not is_moving(tab, 200, 420)
  tab.pointer_up()
  settle()
  expect is_moving(tab, 200, 420)
}

test "an arrow is shown as it was drawn, and can be erased" {
  set_time_limit(120s)
  tab = open_studio()
  tab.click("Wind")
  tab.type("Strength", "8")
  paint(tab, "Wind", [(1200, 20), (1200, 47)])
  expect strengths(tab) == ["2", "3", "1", "8"]
  expect tab.attribute(css(".arrow:last-child polyline"), "points") == "1200,20 1200,44"
  expect tab.attribute(css(".arrow:last-child path"), "transform")
    == "translate(1200 44) rotate(90)"
  paint(tab, "Erase wind", [(900, 500)])
  expect strengths(tab) == ["2", "1", "8"]
}

test "a click with the wind tool is explained, and leaves nothing to undo" {
  set_time_limit(120s)
  tab = open_studio()
  paint(tab, "Wind", [(600, 40)])
  expect tab.is_visible("Drag a little farther to draw an arrow.")
  paint(tab, "Erase wind", [(1200, 40)])
  expect tab.is_disabled("Undo")
}

test "a stroke that leaves the picture ends at its edge" {
  set_time_limit(120s)
  tab = open_studio()
  paint(tab, "Wind", [(24, 40), (-40, 40)])
  expect tab.attribute(css(".arrow:last-child polyline"), "points") == "24,40 0,40"
}

test "the page fits a phone, and a stroke there lands under the finger" {
  set_time_limit(120s)
  tab = open_studio()
  tab.resize(360, 740)
  expect not tab.overflows_horizontally(css("html"))
  (under, beside) = (color(tab, 500, 80), color(tab, 150, 40))
  paint(tab, "Crags", [(500, 80)])
  expect color(tab, 500, 80) != under and color(tab, 150, 40) == beside
}

test "clicking about at random breaks nothing" {
  set_time_limit(5m)
  tab = open_studio()
  tab.run_random_steps(30)
  expect tab.is_visible("Wind Through the Pass")
}
