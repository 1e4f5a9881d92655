import test_tabs { BrowserTab, TestColor, css, open_blank_tab, wait }
import ./helpers { color, difference, is_moving, open_studio, patch, settle, strengths }

with test_tabs

fn counter(tab: BrowserTab) -> Text { tab.texts(css(".counter"))[0] }

fn clouds_at(tab: BrowserTab, frame: Int) -> List<TestColor> {
  tab.type("Frame", "{frame}")
  [(200, 420), (560, 400), (850, 500), (1100, 470)].flat_map(((x, y)) => patch(tab, x, y))
}

test "the loop plays thirty frames a second, and after eight seconds shows the same picture" {
  set_time_limit(120s)
  tab = open_studio()
  tab.set_frame_rate(4)
  wait(1s)
  (frame, first) = (tab.value("Frame").to_int() else 0, patch(tab, 200, 420))
  wait(4s)
  expect counter(tab) == "Frame {frame + 120} of 240" and patch(tab, 200, 420) != first
  wait(4s)
  expect counter(tab) == "Frame {frame} of 240" and patch(tab, 200, 420) == first
}

test "the step from the last frame to the first is as small as another" {
  set_time_limit(120s)
  tab = open_studio()
  (last, first, second) = (clouds_at(tab, 240), clouds_at(tab, 1), clouds_at(tab, 2))
  expect 0 < difference(last, first) < 2 * difference(first, second)
  expect difference(first, clouds_at(tab, 100)) > 4 * difference(last, first)
}

test "pausing or choosing a frame holds the picture, until it's played again" {
  set_time_limit(120s)
  tab = open_studio()
  tab.click("Pause")
  expect not is_moving(tab, 200, 420)
  tab.click("Play")
  expect is_moving(tab, 200, 420)
  tab.type("Frame", "240")
  expect not is_moving(tab, 200, 420) and counter(tab) == "Frame 240 of 240"
}

test "the loop starts paused for someone who has asked for less motion" {
  set_time_limit(120s)
  tab = open_blank_tab()
  tab.set_reduced_motion(true)
  tab.visit("/")
  settle()
  expect tab.is_visible("Play") and not is_moving(tab, 200, 420)
}

test "a light recolors the sun and the rock, and can be undone" {
  set_time_limit(120s)
  tab = open_studio()
  snow = color(tab, 527, 493)
  tab.click("Ink")
  expect color(tab, 190, 136).g < 100 and color(tab, 527, 493).r < 100
  tab.click("Undo")
  expect color(tab, 190, 136).g > 200 and color(tab, 527, 493) == snow
}

test "arrows can be hidden, but show while a wind tool is in hand" {
  set_time_limit(120s)
  tab = open_studio()
  tab.click("Arrows")
  expect strengths(tab).is_empty()
  tab.click("Erase wind")
  expect strengths(tab) == ["2", "3", "1"]
}
