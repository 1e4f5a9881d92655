import json
import test_tabs { BrowserTab, becomes_true }
import ./helpers { choose_scene, kept_painting, open_file, open_studio, paint, settle, strengths }
import ./rules/painting { Painting }
import ./rules/scenes { Scene }

with test_tabs

fn is_asking(tab: BrowserTab) -> Bool { tab.is_visible("Save it first") }

fn draw_arrow(tab: BrowserTab) { paint(tab, "Wind", [(100, 60), (300, 60)]) }

fn save_still(tab: BrowserTab) {
  for button in ["Save", "This frame, 2560 × 1440"] { tab.click(button) }
  expect becomes_true(30s, () => tab.downloads().size == 1)
}

test "New asks before it replaces a mountain, and can save it first" {
  set_time_limit(120s)
  tab = open_studio()
  choose_scene(tab, "Empty sky")
  paint(tab, "Mountain", [(500, 300), (600, 200)])
  mountain = kept_painting(tab)
  choose_scene(tab, "Whirlwind")
  expect is_asking(tab)
  tab.click("Cancel")
  tab.reload()
  expect kept_painting(tab) == mountain and mountain.rock.size == 1

  choose_scene(tab, "Whirlwind")
  tab.click("Save it first")
  settle()
  [file] = tab.downloads() else panic("there should be one download")
  expect json.decode<Painting>(file.text()) == mountain and strengths(tab) == ["5", "4", "2"]

  open_file(tab, file.body)
  expect not is_asking(tab) and kept_painting(tab) == mountain
  choose_scene(tab, "The pass")
  expect not is_asking(tab) and strengths(tab) == ["2", "3", "1"]
}

test "nothing is asked about a scene as it came or a bad file, and a still isn't a copy" {
  set_time_limit(120s)
  tab = open_studio()
  tab.click("Dusk")
  choose_scene(tab, "Ink gorge")
  expect not is_asking(tab) and strengths(tab) == ["3", "2"]
  draw_arrow(tab)
  tab.click("Undo")
  choose_scene(tab, "The pass")
  expect not is_asking(tab) and strengths(tab) == ["2", "3", "1"]

  draw_arrow(tab)
  save_still(tab)
  open_file(tab, `{}`)
  expect tab.is_visible("That file isn't a painting from this page.") and not is_asking(tab)
  open_file(tab, json.encode(Scene.whirl.painting()))
  expect is_asking(tab)
  tab.click("Replace")
  expect strengths(tab) == ["5", "4", "2"]
  tab.click("Undo")
  expect strengths(tab) == ["2", "3", "1", "3"]
}
