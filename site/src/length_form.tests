import test_tabs { BrowserTab, becomes_true, css, role, wait }
import ./helpers { download_painting, open_studio, paint }

with test_tabs

const small = "Looping video, 640 × 360"
const large = "Looping video, 1920 × 1080"
const refusal = "The length takes whole seconds from 8 to 120."

fn choose(tab: BrowserTab, video: Str) {
  for button in ["Save", video] { tab.click(button) }
}

fn is_making(tab: BrowserTab) -> Bool { tab.is_visible("Making the video") }

fn finish(tab: BrowserTab) { expect becomes_true(2m, () => not is_making(tab)) }

test "a length that isn't whole seconds from 8 to 120 begins no video, and can be corrected" {
  set_time_limit(120s)
  tab = open_studio()
  tab.click("Pause")
  choose(tab, small)
  for index, typed in ["7", "121", "0", "-16", "16.5", ""] {
    tab.type("Length", typed)
    expect not tab.is_visible(refusal)
    if index % 2 == 0 { tab.press("enter") } else { tab.click("Make the video") }
    expect tab.is_visible(role(:alert, refusal)) and not is_making(tab)
    expect tab.value("Length") == typed and tab.is_focused("Length")
  }

  tab.type("Length", "16")
  tab.press("enter")
  expect is_making(tab) and tab.is_visible("It will be 16 seconds long.")
}

test "the question says the true length as it's typed, and the page says it again" {
  set_time_limit(120s)
  tab = open_studio()
  tab.click("Pause")
  choose(tab, each(small, large))
  outcome = css("dialog [role=status]")
  why = ", so that it ends on a whole loop and doesn't jump."
  expect tab.texts(outcome) == ["The video will be 8 seconds long."]
  for (typed, said) in [
    ("30", "32 seconds long{why}"),
    ("32", "32 seconds long."),
    ("113", "120 seconds long{why}"),
  ] {
    tab.type("Length", typed)
    expect tab.texts(outcome) == ["The video will be {said}"]
  }

  for typed in ["7", "121", "16.5"] {
    tab.type("Length", typed)
    expect not tab.has_text(css("dialog"), "The video will be")
  }

  tab.type("Length", "9")
  tab.press("enter")
  expect is_making(tab) and tab.is_visible("It will be 16 seconds long.")
}

test "the length is the true one of the last video that was saved, at either size, until a reload" {
  set_time_limit(5m)
  tab = open_studio()
  choose(tab, small)
  expect tab.value("Length") == "8"
  tab.type("Length", "30")
  tab.press("enter")
  finish(tab)

  for leave in ["escape", "Cancel", "Make the video"] {
    choose(tab, large)
    expect tab.value("Length") == "32"
    tab.type("Length", "40")
    if leave == "escape" { tab.press(leave) } else { tab.click(leave) }
    if leave == "Make the video" { tab.click("Cancel") }
    wait(1s)
    expect tab.count(css("dialog")) == 0 and tab.downloads().size == 1 and tab.is_focused("Save")
  }

  choose(tab, small)
  expect tab.value("Length") == "32"
  tab.reload()
  choose(tab, small)
  expect tab.value("Length") == "8"
}

test "typing a length sets off no shortcut, and the length is no part of the painting" {
  set_time_limit(5m)
  tab = open_studio()
  before = download_painting(tab)
  tab.reload()
  kept = tab.stored(:local, "painting")
  paint(tab, "Arrange", [(890, 250)])
  choose(tab, small)
  for key in ["backspace", "3", "2"] { tab.press(key) }
  expect tab.value("Length") == "32"
  tab.press("enter")
  expect tab.is_visible("It will be 32 seconds long.")
  finish(tab)

  expect tab.is_visible("A mountain is chosen.")
    and tab.attribute("Arrange", "aria-pressed") == "true"
  expect tab.is_disabled("Undo") and tab.stored(:local, "painting") == kept
  for button in ["New", "The pass"] { tab.click(button) }
  expect not tab.is_visible("Save it first") and tab.is_disabled("Undo")
  expect download_painting(tab) == before
  expect tab.downloads().size == 3
}

fn press_shortcuts(tab: BrowserTab) {
  for key in ["1", "delete", "backspace", "p", "?", "ctrl+z"] { tab.press(key) }
}

test "no key in the question reaches the page, wherever the focus is" {
  set_time_limit(5m)
  tab = open_studio()
  for button in ["Pause", "Dusk"] { tab.click(button) }
  paint(tab, "Arrange", [(890, 250)])
  choose(tab, small)
  press_shortcuts(tab)
  tab.focus("Make the video")
  press_shortcuts(tab)
  tab.click(css("dialog h2"))
  press_shortcuts(tab)
  tab.point_at(css("dialog"), -100.0, -100.0)
  tab.pointer_down()
  tab.pointer_up()
  press_shortcuts(tab)
  tab.press("escape")
  expect tab.count(css("dialog")) == 0 and tab.is_visible("A mountain is chosen.")
  expect tab.is_visible("Play") and tab.is_disabled("Redo")
}

test "a number that's typed replaces the length that's offered" {
  set_time_limit(120s)
  tab = open_studio()
  choose(tab, small)
  for key in ["4", "0"] { tab.press(key) }
  expect tab.value("Length") == "40"
}

test "an Enter that's held down neither answers the question nor cancels the video" {
  set_time_limit(120s)
  tab = open_studio()
  tab.click("Save")
  tab.focus(small)
  for next in ["Make the video", "Making the video"] {
    tab.key_down("enter")
    for _ in 0..3 { tab.key_repeat("enter") }
    tab.key_up("enter")
    expect tab.is_visible(next)
  }
}

test "the question fits a phone, and can be answered by touch" {
  set_time_limit(120s)
  tab = open_studio()
  tab.resize(320, 568)
  for button in ["Save", small] { tab.tap(button) }
  expect tab.attribute("Length", "inputmode") == "numeric"
  tab.type("Length", "121")
  tab.tap("Make the video")
  box = tab.bounding_box(css("dialog"))
  expect tab.is_visible(refusal) and not tab.overflows_horizontally(css("dialog"))
  expect box.x >= 0.0
    and box.x + box.width <= 320.0
    and box.y >= 0.0
    and box.y + box.height <= 568.0
  tab.type("Length", "120")
  tab.tap("Make the video")
  expect tab.is_visible("It will be 120 seconds long.")
}

test "the question keeps still as a length is typed" {
  set_time_limit(120s)
  tab = open_studio()
  tab.resize(each(320, 1280), 700)
  choose(tab, small)
  wait(1s)
  box = tab.bounding_box("Make the video")
  for typed in ["1", "113"] {
    tab.type("Length", typed)
    expect tab.bounding_box("Make the video") == box
  }
}

test "the help gives the length" {
  set_time_limit(120s)
  tab = open_studio()
  tab.click("Help")
  expect tab.has_text(css("dialog"), "a length of 8 to 120 seconds")
  expect tab.has_text(css("dialog"), "rounded up to a whole number of loops")
}
