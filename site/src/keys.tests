import test_tabs { BrowserTab, becomes_true, css }
import ./helpers { kept_painting, open_studio, paint, strengths }

with test_tabs

test "an arrow can be drawn, undone and redone with the keyboard alone" {
  set_time_limit(120s)
  tab = open_studio()
  tab.press("6")
  for key in ["up", "enter", "right", "enter"] { tab.press_in(css(".surface"), key) }
  expect tab.attribute(css(".arrow:last-child polyline"), "points") == "640,336 664,336"
  tab.press("ctrl+z")
  expect strengths(tab).size == 3
  tab.press("ctrl+shift+z")
  expect strengths(tab).size == 4
}

test "holding Enter down puts the brush down just once" {
  set_time_limit(120s)
  tab = open_studio()
  tab.focus(css(".surface"))
  tab.key_down("enter")
  for _ in 0..5 { tab.key_repeat("enter") }
  tab.key_up("enter")
  expect tab.is_disabled("Undo")
  tab.press("enter")
  tab.click("Undo")
  expect tab.is_disabled("Undo") and tab.is_enabled("Redo")
}

test "a mouse that's nudged doesn't move a keyboard stroke" {
  set_time_limit(120s)
  tab = open_studio()
  for key in ["6", "enter", "right"] { tab.press_in(css(".surface"), key) }
  tab.point_at(css(".surface"), 100.0, 100.0)
  for key in ["right", "enter"] { tab.press(key) }
  expect tab.attribute(css(".arrow:last-child path"), "transform") == "translate(688 360) rotate(0)"
}

type Disturbance = enter_repeats | mouse_moves | mouse_leaves

test "a keyboard stroke goes just where its keys say, whatever else happens at any step" {
  set_time_limit(120s)
  (disturbance, when) = (each(Disturbance.all), each(0..3))
  tab = open_studio()
  for button in ["Pause", "Wind"] { tab.click(button) }
  tab.point_at(css(".surface"), 200.0, 100.0)
  tab.focus(css(".surface"))
  tab.key_down("enter")
  for step in 0..3 {
    if step == when {
      match disturbance {
        :enter_repeats => tab.key_repeat("enter")
        :mouse_moves => tab.point_at(css(".surface"), 900.0, 500.0)
        :mouse_leaves => tab.hover("Cloud")
      }
    }

    tab.press("down")
  }

  tab.key_up("enter")
  tab.press("enter")
  expect strengths(tab).size == 4
  expect tab.attribute(css(".arrow:last-child path"), "transform")
    == "translate(200 172) rotate(90)"
}

test "the help opens and closes, and P pauses" {
  set_time_limit(120s)
  tab = open_studio()
  tab.click("Help")
  expect tab.is_visible("Play or pause")
  tab.click("Close")
  tab.press("p")
  expect tab.is_visible("Play") and not tab.is_visible("Play or pause")
}

test "holding P down pauses just once" {
  set_time_limit(120s)
  tab = open_studio()
  tab.key_down("p")
  tab.key_repeat("p")
  expect tab.is_visible("Play")
}

fn press_removing_keys(tab: BrowserTab) {
  for key in ["delete", "backspace"] { tab.press(key) }
}

test "Delete and Backspace leave a chosen mountain alone in the full screen" {
  set_time_limit(120s)
  tab = open_studio()
  tab.click("Pause")
  paint(tab, "Arrange", [(890, 250)])
  tab.click("Full screen")
  expect becomes_true(5s, () => tab.count(css(":fullscreen")) == 1)
  press_removing_keys(tab)
  expect tab.stored(:local, "painting") is none
}

// The buttons that open each menu and dialog.
const errands: List<List<Text>> = [
  ["Save"],
  ["New"],
  ["Help"],
  ["New", "Whirlwind"],
  ["Save", "Looping video, 640 × 360"],
  ["Save", "Looping video, 640 × 360", "Make the video"],
]

test "Delete and Backspace remove the chosen piece just when no menu or dialog is open" {
  set_time_limit(5m)
  buttons = each(errands)
  (piece, key) = each(((890, 250), "delete"), ((470, 130), "backspace"))
  tab = open_studio()
  tab.click("Pause")
  paint(tab, "Crags", [(100, 100)])
  paint(tab, "Arrange", [piece])
  before = kept_painting(tab)
  popup = css("dialog, [role=menu]")
  for button in buttons { tab.click(button) }
  press_removing_keys(tab)
  tab.press("down")
  press_removing_keys(tab)
  expect tab.count(popup) == 1
  tab.press("escape")
  expect tab.count(popup) == 0 and kept_painting(tab) == before

  tab.press(key)
  after = kept_painting(tab)
  expect after.rock.size + after.arrows.size == before.rock.size + before.arrows.size - 1
}
