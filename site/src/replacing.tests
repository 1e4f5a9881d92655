import json
import test_tabs { BrowserTab, becomes_true }
import ./helpers {
  choose_scene, download_painting, kept_painting, open_file, open_studio, paint, settle, strengths,
}
import ./rules/painting { Painting }
import ./rules/scenes { Scene }

with test_tabs

fn is_asking(tab: BrowserTab) -> Bool { tab.is_visible("Save it first") }

fn draw_arrow(tab: BrowserTab) { paint(tab, "Wind", [(100, 60), (300, 60)]) }

fn save_still(tab: BrowserTab) {
  for button in ["Save", "This frame, 2560 × 1440"] { tab.click(button) }
  expect becomes_true(30s, () => tab.downloads().size == 1)
}

test "New asks before it replaces a mountain, and can save it first" {
  set_time_limit(120s)
  tab = open_studio()
  choose_scene(tab, "Empty sky")
  paint(tab, "Mountain", [(500, 300), (600, 200)])
  mountain = kept_painting(tab)
  choose_scene(tab, "Whirlwind")
  expect is_asking(tab)
  tab.click("Cancel")
  tab.reload()
  expect kept_painting(tab) == mountain and mountain.rock.size == 1

  choose_scene(tab, "Whirlwind")
  tab.click("Save it first")
  settle()
  [file] = tab.downloads() else panic("there should be one download")
  expect json.decode<Painting>(file.text()) == mountain and strengths(tab) == ["5", "4", "2"]

  open_file(tab, file.body)
  expect not is_asking(tab) and kept_painting(tab) == mountain
  choose_scene(tab, "The pass")
  expect not is_asking(tab) and strengths(tab) == ["2", "3", "1"]
}

test "nothing is asked about a scene as it came or a bad file, and a still isn't a copy" {
  set_time_limit(120s)
  tab = open_studio()
  tab.click("Dusk")
  choose_scene(tab, "Ink gorge")
  expect not is_asking(tab) and strengths(tab) == ["3", "2"]
  draw_arrow(tab)
  tab.click("Undo")
  choose_scene(tab, "The pass")
  expect not is_asking(tab) and strengths(tab) == ["2", "3", "1"]

  draw_arrow(tab)
  save_still(tab)
  open_file(tab, `{}`)
  expect tab.is_visible("That file isn't a painting from this page.") and not is_asking(tab)
  open_file(tab, json.encode(Scene.whirl.painting()))
  expect is_asking(tab)
  tab.click("Replace")
  expect strengths(tab) == ["5", "4", "2"]
  tab.click("Undo")
  expect strengths(tab) == ["2", "3", "1", "3"]
}

// What has happened since an arrow was added to the first scene, and whether that leaves work that
// there's no copy of.
table Past                 | is_at_risk: Bool {
  nothing                  | true
  undone_and_relit         | false
  saved                    | false
  saved_then_painted       | true
  saved_painted_and_undone | false
  saved_then_relit         | true
  saved_then_reloaded      | true
  saved_over_by_a_tab      | true
  opened                   | false
  opened_then_undone       | true
  opening_canceled         | true
}

fn live_through(tab: BrowserTab, past: Past) {
  draw_arrow(tab)
  other = json.encode(Painting { ..kept_painting(tab), rock: [] })
  if past.name.starts_with("saved") { download_painting(tab) }
  match past {
    :nothing | :saved => {}
    :undone_and_relit => for button in ["Undo", "Ink"] { tab.click(button) }
    :saved_then_painted => paint(tab, "Cloud", [(100, 60)])
    :saved_painted_and_undone => {
      paint(tab, "Cloud", [(100, 60)])
      tab.click("Undo")
    }
    :saved_then_relit => tab.click("Ink")
    :saved_then_reloaded => tab.reload()
    :saved_over_by_a_tab => tab.store(:local, "painting", other)
    :opened | :opened_then_undone => {
      open_file(tab, other)
      if is_asking(tab) { tab.click("Replace") }
      if past == :opened_then_undone { tab.click("Undo") }
    }
    :opening_canceled => {
      open_file(tab, json.encode(kept_painting(tab)))
      if is_asking(tab) { tab.click("Cancel") }
    }
  }
}

type Route = new | open

fn ask_for_whirlwind(tab: BrowserTab, route: Route) {
  match route {
    :new => choose_scene(tab, "Whirlwind")
    :open => open_file(tab, json.encode(Scene.whirl.painting()))
  }
}

test "either way of replacing a painting asks just if there's no copy of it" {
  set_time_limit(120s)
  (past, route) = (each(Past.all), each(Route.all))
  tab = open_studio()
  tab.click("Pause")
  live_through(tab, past)
  before = kept_painting(tab)
  ask_for_whirlwind(tab, route)
  expect is_asking(tab) == past.is_at_risk
  expect kept_painting(tab) == if past.is_at_risk { before } else { Scene.whirl.painting() }
}

test "each answer does just what it says" {
  set_time_limit(120s)
  (route, choice) = (each(Route.all), each("Save it first", "Replace", "Cancel", "escape"))
  tab = open_studio()
  tab.click("Pause")
  draw_arrow(tab)
  mine = kept_painting(tab)
  ask_for_whirlwind(tab, route)
  if choice == "escape" { tab.press(choice) } else { tab.click(choice) }
  expect not is_asking(tab)
  copies = tab.downloads().map(file => json.decode<Painting>(file.text()))
  expect copies == if choice == "Save it first" { [mine] } else { [] }
  if choice is "Save it first" | "Replace" {
    expect kept_painting(tab) == Scene.whirl.painting()
    tab.click("Undo")
  }

  expect kept_painting(tab) == mine and strengths(tab) == ["2", "3", "1", "3"]
  tab.click("Undo")
  expect tab.is_disabled("Undo")
}
