// How a stroke or a drag ends. The slider's drags are in changes.tests.
import json
import test_tabs { BrowserTab, css, wait }
import ./helpers {
  download_painting, hold, interrupted, is_moving, kept_painting, notices, open_empty_sky,
  open_file, open_studio, paint, patch, strengths,
}
import ./rules/arrow { Arrow }
import ./rules/painting { Painting }
import ./rules/scenes { Scene }
import ./rules/shift { Shift }
import ./rules/stroke { stroke_through }

with test_tabs

table Ending  | is_explained: Bool {
  lifted      | false
  escape      | false
  undo        | false
  redo        | true
  tabbed_away | true
  mouse_click | true
  full_screen | true
  file_opened | true
  page_hidden | true
}

fn end_stroke(tab: BrowserTab, ending: Ending) {
  match ending {
    :lifted => tab.press("enter")
    :escape => tab.press("escape")
    :undo => tab.press("ctrl+z")
    :redo => tab.press("ctrl+shift+z")
    :tabbed_away => tab.press("tab")
    :mouse_click => hold(tab, [(100, 100)])
    :full_screen => {
      tab.press("f")
      wait(1m)
    }
    :file_opened => open_file(tab, json.encode(kept_painting(tab)))
    :page_hidden => {
      tab.hide()
      tab.show()
    }
  }
}

test "however a stroke ends, it's painted, or was taken back on purpose, or the page says so" {
  set_time_limit(120s)
  ending = each(Ending.all)
  tab = open_empty_sky()
  for key in ["6", "enter", "right"] { tab.press_in(css(".surface"), key) }
  expect strengths(tab) == ["3"]
  end_stroke(tab, ending)
  expect tab.count(css(".arrow")) == if ending == :lifted { 1 } else { 0 }
  expect tab.is_visible(interrupted) == ending.is_explained
}

test "Escape or Undo in the middle of a stroke takes back just that stroke" {
  set_time_limit(120s)
  tab = open_studio()
  paint(tab, "Wind", [(100, 60), (300, 60)])
  for key in ["escape", "ctrl+z"] {
    hold(tab, [(100, 160), (300, 160)])
    expect strengths(tab).size == 5
    tab.press(key)
    tab.pointer_up()
    expect strengths(tab).size == 4
  }
}

test "tabbing away from a keyboard stroke gives it up" {
  set_time_limit(120s)
  tab = open_studio()
  tab.press_in(css(".surface"), "enter")
  expect not is_moving(tab, 200, 420)
  tab.press("tab")
  expect is_moving(tab, 200, 420) and tab.is_disabled("Undo")
}

test "an interrupted touch paints nothing" {
  set_time_limit(120s)
  tab = open_studio()
  sky = patch(tab, 500, 70)
  tab.finger_down(css(".surface"), 500.0, 20.0)
  expect patch(tab, 500, 70) != sky
  tab.cancel_touch()
  expect patch(tab, 500, 70) == sky and tab.is_disabled("Undo")
  expect is_moving(tab, 200, 420)
}

test "the page says when the browser takes a touch away" {
  set_time_limit(120s)
  tab = open_empty_sky()
  tab.finger_down(css(".surface"), 500.0, 300.0)
  tab.finger_move(css(".surface"), 600.0, 200.0)
  tab.cancel_touch()
  expect kept_painting(tab).rock.is_empty() and tab.is_visible(interrupted)
}

test "a second finger doesn't disturb a stroke" {
  set_time_limit(120s)
  tab = open_studio()
  tab.click("Wind")
  tab.finger_down(css(".surface"), 100.0, 40.0)
  tab.finger_down(css(".surface"), 700.0, 300.0, finger: 2)
  tab.finger_move(css(".surface"), 800.0, 300.0, finger: 2)
  tab.finger_up(finger: 2)
  tab.finger_move(css(".surface"), 127.0, 40.0)
  tab.finger_up()
  expect strengths(tab).size == 4
  expect tab.attribute(css(".arrow:last-child polyline"), "points") == "100,40 124,40"
}

test "a stroke keeps its tool when another is picked halfway" {
  set_time_limit(120s)
  tab = open_studio()
  tab.press("6")
  hold(tab, [(100, 60), (300, 60)])
  tab.press("4")
  tab.pointer_up()
  expect strengths(tab).size == 4 and tab.attribute("Cloud", "aria-pressed") == "true"
}

test "a stroke goes on over another tab's change, and is then the one step of Undo" {
  set_time_limit(120s)
  tab = open_studio()
  tab.click("Wind")
  hold(tab, [(100, 60), (200, 60)])
  theirs = Painting { ..Scene.pass.painting(), light: :ink, arrows: [] }
  tab.store(:local, "painting", json.encode(theirs))
  tab.point_at(css(".surface"), 300.0, 60.0)
  tab.pointer_up()
  drawn = Arrow { strength: 3, points: stroke_through([(100, 60), (298, 60)]) }
  expect kept_painting(tab) == Painting { ..theirs, arrows: [drawn] }
  expect strengths(tab) == ["3"] and notices(tab).is_empty()
  tab.click("Undo")
  expect kept_painting(tab) == theirs and tab.attribute("Ink", "aria-pressed") == "true"
  expect tab.is_disabled("Undo")
}

test "a drag of a piece ends in the same ways as a stroke, with the same notices" {
  set_time_limit(120s)
  ending = each(Ending.all)
  tab = open_empty_sky()
  paint(tab, "Crags", [(640, 360)])
  for key in ["8", "enter", "right", "right", "up"] { tab.press_in(css(".surface"), key) }
  end_stroke(tab, ending)
  if tab.is_visible("Replace") { tab.click("Replace") }
  expect kept_painting(tab).rock.map(it => it.shift)
    == [if ending == :lifted { Shift(48, -24) } else { Shift {} }]
  expect tab.is_visible(interrupted) == ending.is_explained
}

test "a drag that ends where it began is no step" {
  set_time_limit(120s)
  tab = open_studio()
  for start in [(890, 250), (470, 130)] { paint(tab, "Arrange", [start, (600, 300), start]) }
  expect tab.is_disabled("Undo") and is_moving(tab, 200, 420)
}

test "another tool, another tab or a canceled touch puts a piece back, and says so" {
  set_time_limit(120s)
  cause = each("tool", "tab", "touch")
  tab = open_studio()
  for button in ["Pause", "Dusk", "Arrange"] { tab.click(button) }
  var expected = kept_painting(tab)
  tab.finger_down(css(".surface"), 890.0, 250.0)
  tab.finger_move(css(".surface"), 990.0, 250.0)
  match cause {
    "tool" => tab.press("4")
    "tab" => {
      expected.rock.truncate(1)
      tab.store(:local, "painting", json.encode(expected))
    }
    else => tab.cancel_touch()
  }

  if cause != "touch" { tab.finger_up() }
  expect kept_painting(tab) == expected
  expect tab.is_visible(interrupted)
}

test "another tool ends a press that hasn't moved its piece, with no notice" {
  set_time_limit(120s)
  tab = open_studio()
  tab.click("Arrange")
  hold(tab, [(890, 250), (892, 250)])
  expect tab.count(css(".chosen")) == 1
  tab.press("4")
  tab.point_at(css(".surface"), 990.0, 250.0)
  tab.pointer_up()
  expect tab.count(css(".chosen")) == 0 and tab.is_disabled("Undo") and notices(tab).is_empty()
  expect json.decode<Painting>(download_painting(tab)) == Scene.pass.painting()
}
