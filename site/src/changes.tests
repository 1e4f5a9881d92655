import json
import test_tabs { BrowserTab, css }
import ./helpers {
  color, download_painting, hold, interrupted, kept_painting, notices, open_empty_sky, open_file,
  open_on_screen, open_studio, paint, strengths,
}
import ./rules/arrow { Arrow }
import ./rules/painting { Brush, Painting }
import ./rules/shift { Shift }
import ./rules/stroke { stroke_through }

with test_tabs

fn open_with_an_arrow() -> BrowserTab {
  tab = open_empty_sky()
  paint(tab, "Wind", [(100, 360), (400, 360)])
  tab
}

// The first scene, with its arrow of strength 2 chosen.
fn open_on_a_phone() -> BrowserTab {
  tab = open_on_screen(390, 800)
  for button in ["Pause", "Arrange"] { tab.tap(button) }
  tab.finger_down(css(".surface"), 240.0, 450.0)
  tab.finger_up()
  tab
}

type Pointer = mouse | finger

// Drags the slider's thumb through these strengths, and keeps hold of it.
fn slide(tab: BrowserTab, through: [Int], pointer: Pointer = :mouse) {
  box = tab.bounding_box("Strength")
  for index, strength in through {
    (x, y) = (8.0 + (box.width - 16.0) * F64(strength - 1) / 9.0, box.height / 2.0)
    match pointer {
      :mouse => {
        tab.point_at("Strength", x, y)
        if index == 0 { tab.pointer_down() }
      }
      :finger if index == 0 => tab.finger_down("Strength", x, y)
      :finger => tab.finger_move("Strength", x, y)
    }
  }
}

// The first arrow has this strength on the picture, on the slider and in the painting's file.
fn expect_strength(tab: BrowserTab, strength: Int) {
  expect strengths(tab)[0] == "{strength}" and tab.value("Strength") == "{strength}"
  expect json.decode<Painting>(download_painting(tab)).arrows[0].strength == strength
}

test "an arrow is moved, made stronger and reversed in three steps" {
  set_time_limit(120s)
  tab = open_with_an_arrow()
  first = kept_painting(tab)
  paint(tab, "Arrange", [(250, 365), (20, 100)])
  slide(tab, [3, 5, 10, 8])
  expect strengths(tab) == ["8"]
  tab.pointer_up()
  tab.click("Reverse")
  expect kept_painting(tab).arrows
    == [Arrow { strength: 8, points: stroke_through([(300, 95), (0, 95)]) }]
  tab.click("Wind")
  expect tab.value("Strength") == "3"
  for _ in 0..3 { tab.click("Undo") }
  expect kept_painting(tab) == first
}

test "a drag of the slider that's given up, or ends where it began, is no step" {
  set_time_limit(120s)
  ending = each("back", "escape", "ctrl+z", "6")
  tab = open_with_an_arrow()
  paint(tab, "Arrange", [(250, 365)])
  slide(tab, if ending == "back" { [3, 9, 3] } else { [3, 5, 9] })
  if ending != "back" { tab.press(ending) }
  tab.pointer_up()
  expect strengths(tab) == ["3"]
  expect tab.is_visible(interrupted) == (ending == "6")
  tab.press("ctrl+z")
  expect strengths(tab).is_empty()
}

test "each press of a key on the slider is a step of Undo" {
  set_time_limit(120s)
  tab = open_studio()
  paint(tab, "Arrange", [(240, 450)])
  tab.focus("Strength")
  for _ in 0..3 { tab.press("right") }
  expect strengths(tab) == ["5", "3", "1"]
  for strength in ["4", "3", "2"] {
    tab.click("Undo")
    expect strengths(tab)[0] == strength
  }

  expect tab.is_disabled("Undo")
}

test "Redo interrupts a drag of the slider, lets go of the arrow and says so once" {
  set_time_limit(120s)
  tab = open_studio()
  paint(tab, "Arrange", [(240, 450)])
  slide(tab, [2, 9])
  expect strengths(tab)[0] == "9"
  tab.press("ctrl+shift+z")
  tab.pointer_up()
  expect strengths(tab) == ["2", "3", "1"] and tab.is_visible("Nothing is chosen.")
  expect tab.is_disabled("Undo") and notices(tab) == [interrupted]
}

test "a touch that's taken away from the slider puts the strength back, and the page says so" {
  set_time_limit(120s)
  tab = open_on_a_phone()
  slide(tab, [2, 9], pointer: :finger)
  expect strengths(tab)[0] == "9"
  tab.cancel_touch()
  expect_strength(tab, 2)
  expect tab.is_visible(interrupted) and tab.is_disabled("Undo")

  slide(tab, [2, 9], pointer: :finger)
  tab.finger_up()
  expect_strength(tab, 9)
  tab.tap("Undo")
  expect strengths(tab)[0] == "2" and tab.is_disabled("Undo")
}

// A page that's hidden may never hear the pointer lift.
type Parting = lifted | taken_away | page_hidden

test "however the slider is let go, it and the arrow show the strength that's kept" {
  set_time_limit(5m)
  (parting, through) = (each(Parting.all), each<List<Int>>([2, 10, 1], [7], [2, 6, 2]))
  pointer = if parting == :taken_away { Pointer.finger } else { each(Pointer.all) }
  tab = open_on_a_phone()
  tab.tap("Dusk")
  slide(tab, through, pointer: pointer)
  match parting {
    :lifted => if pointer == :mouse { tab.pointer_up() } else { tab.finger_up() }
    :taken_away => tab.cancel_touch()
    :page_hidden => {
      tab.hide()
      tab.show()
    }
  }

  reached = through[through.size - 1]
  expected = if parting == :lifted { reached } else { 2 }
  expect strengths(tab)[0] == "{expected}" and tab.value("Strength") == "{expected}"
  expect kept_painting(tab).arrows[0].strength == expected
  expect tab.is_visible(interrupted) == (expected != reached)
}

// The mouse has the slider at 9, and a finger has dragged the same arrow up by 100 pixels.
fn open_with_both_hands_busy() -> BrowserTab {
  tab = open_with_an_arrow()
  tab.click("Arrange")
  tab.finger_down(css(".surface"), 250.0, 360.0)
  tab.finger_move(css(".surface"), 250.0, 260.0)
  slide(tab, [3, 9])
  expect strengths(tab) == ["9"] and tab.attribute(css(".arrow circle"), "cy") == "260"
  tab
}

fn kept_level_and_strength(tab: BrowserTab) -> (Int, Int) {
  arrow = kept_painting(tab).arrows[0]
  (arrow.points[0].y, arrow.strength)
}

test "an arrow and its slider can be dragged at once, and each is kept as it's let go" {
  set_time_limit(120s)
  is_slider_first = each(true, false)
  tab = open_with_both_hands_busy()
  if is_slider_first { tab.pointer_up() } else { tab.finger_up() }
  expect kept_level_and_strength(tab) == if is_slider_first { (360, 9) } else { (260, 3) }
  expect strengths(tab) == ["9"] and tab.attribute(css(".arrow circle"), "cy") == "260"
  if is_slider_first { tab.finger_up() } else { tab.pointer_up() }
  expect kept_level_and_strength(tab) == (260, 9) and notices(tab).is_empty()
}

test "if one of two drags at once is interrupted, both go back, with one notice" {
  set_time_limit(120s)
  tab = open_with_both_hands_busy()
  tab.cancel_touch()
  tab.pointer_up()
  expect_strength(tab, 3)
  expect kept_level_and_strength(tab) == (360, 3) and notices(tab) == [interrupted]
}

test "rock is sent back and brought forward, and no step is taken if it's there already" {
  set_time_limit(120s)
  tab = open_empty_sky()
  sky = color(tab, 400, 480)
  tab.type("Size", "60")
  paint(tab, "Mountain", [(300, 400), (450, 200), (600, 400)])
  paint(tab, "Mountain", [(850, 400), (1000, 200), (1150, 400)])
  tab.type("Size", "20")
  paint(tab, "Carve", [(450, 420), (1000, 420)])
  (peaks, left_peak) = (kept_painting(tab), color(tab, 430, 300))
  paint(tab, "Arrange", [(1000, 300), (450, 360)])
  right_peak = color(tab, 430, 300)
  expect right_peak != left_peak and color(tab, 400, 480) != sky

  tab.click("Bring to front")
  for _ in 0..2 { tab.click("Send to back") }
  expect color(tab, 430, 300) == left_peak
  tab.click("Bring to front")
  expect color(tab, 430, 300) == right_peak
  paint(tab, "Arrange", [(400, 480)])
  tab.click("Remove")
  expect color(tab, 400, 480) == sky and color(tab, 430, 300) == right_peak
  for _ in 0..4 { tab.click("Undo") }
  expect kept_painting(tab) == peaks
}

test "a full painting can be arranged, and removing a piece frees just its place" {
  set_time_limit(5m)
  var full = Painting.blank(:noon)
  for at in 0..300 {
    brush = Brush { tool: if at % 10 == 1 { :carve } else { :crags }, size: 15 }
    full.apply(brush, stroke_through([(100 + at % 25 * 45, 300 + at / 25 * 30)]))
  }

  for at in 0..40 {
    full.apply(Brush { tool: :wind }, stroke_through([(40 + at * 30, 40), (40 + at * 30, 100)]))
  }

  tab = open_studio()
  tab.click("Pause")
  open_file(tab, json.encode(full))
  paint(tab, "Arrange", [(100, 300), (100, 200)])
  expect kept_painting(tab).rock[0].shift == Shift(0, -100)
  tab.press("delete")
  paint(tab, "Arrange", [(40, 70), (40, 170)])
  expect kept_painting(tab).arrows[0].points[0].y == 140
  tab.press("backspace")
  for y in [150, 200] {
    paint(tab, "Crags", [(600, y)])
    paint(tab, "Wind", [(700, y), (800, y)])
  }

  kept = kept_painting(tab)
  expect kept.rock[..299] == full.rock[1..] and kept.rock[299].points[0].y == 150
  expect kept.arrows[..39] == full.arrows[1..] and kept.arrows[39].points[0].y == 150
  expect tab.is_visible("A painting holds 300 strokes of rock, and this one is full.")
}

test "a piece can be removed while it's held, and the drag then ends" {
  set_time_limit(120s)
  tab = open_studio()
  for button in ["Pause", "Arrange"] { tab.click(button) }
  hold(tab, [(470, 130), (500, 60)])
  for _ in 0..2 { tab.press("delete") }
  tab.pointer_up()
  expect strengths(tab) == ["2", "3"]
  tab.click("Undo")
  expect strengths(tab) == ["2", "3", "1"] and tab.is_disabled("Undo")
}

test "the controls fit every screen, and choosing doesn't shift the picture" {
  set_time_limit(120s)
  (across, down, is_touched) = each((320, 640, true), (800, 1100, true), (700, 1000, false))
  tab = open_on_screen(across, down, is_touched: is_touched)
  for button in ["Pause", "Arrange"] { tab.tap(button) }
  for (x, y) in [(890.0, 250.0), (470.0, 130.0)] {
    stage = tab.bounding_box(css(".stage"))
    tab.finger_down(css(".surface"), x, y)
    expect tab.bounding_box(css(".stage")) == stage
    tab.finger_up()
    expect not tab.overflows_horizontally(css("html"))
    tab.tap("Remove")
  }

  expect kept_painting(tab).rock.size == 4 and strengths(tab) == ["2", "3"]
}
