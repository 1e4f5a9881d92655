import test_tabs { becomes_true, wait }
import ./helpers {
  choose_scene, download_painting, kept_painting, open_file, open_studio, paint, strengths,
}

with test_tabs

test "a painting is still there after a reload" {
  set_time_limit(120s)
  tab = open_studio()
  paint(tab, "Wind", [(100, 60), (300, 60)])
  for button in ["Dusk", "Ink", "Undo"] { tab.click(button) }
  tab.reload()
  expect strengths(tab) == ["2", "3", "1", "3"] and tab.attribute("Dusk", "aria-pressed") == "true"
}

test "painting goes on when the browser's storage is full" {
  set_time_limit(120s)
  tab = open_studio()
  tab.set_storage_full(true)
  paint(tab, "Wind", [(100, 60), (300, 60)])
  expect strengths(tab) == ["2", "3", "1", "3"]
}

test "another tab's work is shown, and can't be lost by an undo here" {
  set_time_limit(120s)
  tab = open_studio()
  tab.click("Dusk")
  expect tab.is_enabled("Undo")
  tab.store(:local, "painting", json.encode(Painting.blank(:ink)))
  expect strengths(tab).is_empty() and tab.is_disabled("Undo")
}

test "a saved file opens as the same painting" {
  set_time_limit(120s)
  tab = open_studio()
  choose_scene(tab, "Whirlwind")
  kept = tab.stored(:local, "painting")
  file = download_painting(tab)
  choose_scene(tab, "Empty sky")
  open_file(tab, file)
  expect strengths(tab) == ["5", "4", "2"] and tab.stored(:local, "painting") == kept
}

test "a file that breaks a painting's rules is refused, and changes nothing" {
  set_time_limit(120s)
  tab = open_studio()
  open_file(tab, `{"rock":[],"cover":{"patches":[1]},"arrows":[],"light":"ink"}`)
  expect tab.is_visible("That file isn't a painting from this page.")
  expect strengths(tab) == ["2", "3", "1"] and tab.is_disabled("Undo")
}

test "a frame is saved as a picture of the size that the menu says" {
  set_time_limit(120s)
  tab = open_studio()
  for button in ["Pause", "Save", "This frame, 2560 × 1440"] { tab.click(button) }
  expect becomes_true(30s, () => tab.downloads().size == 1)
  png = tab.downloads()[0].body
  expect png[1..4] == "PNG".bytes and png.be32(16) == 2560 and png.be32(20) == 1440
}

const unreadable = "This page couldn't read the kept painting."

test "a kept painting that's cut short is reported, and a first visit isn't" {
  set_time_limit(120s)
  tab = open_studio()
  expect not tab.is_visible(unreadable)
  choose_scene(tab, "Whirlwind")
  text = json.encode(kept_painting(tab))
  tab.store(:local, "painting", text.first_bytes(text.size / 2), is_heard: false)
  tab.reload()
  expect strengths(tab) == ["2", "3", "1"] and tab.is_visible(unreadable)
}

test "any kept text that can't be read is reported and set aside, whenever it's found" {
  set_time_limit(120s)
  good = json.encode(Painting.blank(:ink))
  text = each("", "null", good.replace("ink", "sepia"), good.replace("[0,", "[101,"))
  is_found_on_load = each(true, false)
  tab = open_studio()
  for button in ["Pause", "Dusk"] { tab.click(button) }
  tab.store(:local, "painting", text, is_heard: not is_found_on_load)
  if is_found_on_load {
    tab.reload()
    tab.click("Pause")
  }

  wait(1m)
  expect tab.is_visible(unreadable)
  expect tab.attribute(if is_found_on_load { "Dawn" } else { "Dusk" }, "aria-pressed") == "true"
  expect tab.stored(:local, "painting") == text
  tab.click("Noon")
  expect tab.stored(:local, "painting.unread") == text
  tab.reload()
  expect not tab.is_visible(unreadable) and tab.attribute("Noon", "aria-pressed") == "true"
}
