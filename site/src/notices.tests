import test_tabs { BrowserTab, css, wait }
import ./helpers { interrupted, notices, open_file, open_studio, paint }

with test_tabs

test "a stroke that's interrupted by leaving the page is explained on coming back" {
  set_time_limit(120s)
  tab = open_studio()
  tab.click("Pause")
  tab.press_in(css(".surface"), "enter")
  for _ in 0..10 { tab.press("left") }
  tab.hide()
  wait(10s)
  tab.show()
  wait(4s)
  expect tab.is_visible(interrupted) and tab.is_disabled("Undo")
}

table Cause   | words: Str                                   | kind: Str {
  touch_taken | interrupted                                  | "info"
  short_arrow | "Drag a little farther to draw an arrow."    | "info"
  bad_file    | "That file isn't a painting from this page." | "error"
}

fn open_with_notices(causes: [Cause]) -> BrowserTab {
  tab = open_studio()
  tab.click("Pause")
  for cause in causes {
    match cause {
      :touch_taken => {
        tab.finger_down(css(".surface"), 500.0, 100.0)
        tab.cancel_touch()
      }
      :short_arrow => paint(tab, "Wind", [(600, 40)])
      :bad_file => open_file(tab, "clouds")
    }
  }

  tab
}

// A call takes the touch away some time before it hides the page.
test "any notice that's showing as the page is left is there once on coming back" {
  set_time_limit(120s)
  (time_to_leave, time_away) = (each(0s, 4s), each(500ms, 10m))
  tab = open_with_notices(Cause.all)
  wait(time_to_leave)
  for _ in 0..2 {
    tab.hide()
    wait(time_away)
    tab.show()
  }

  for time in [0s, 4900ms] {
    wait(time)
    expect notices(tab) == Cause.all.reversed().map(it => copy it.words)
  }

  expect Cause.all.all(it => tab.has_text(css(".toast[data-kind={it.kind}]"), it.words))
}

test "a notice in view goes after five seconds, and one that has gone doesn't come back" {
  set_time_limit(120s)
  ending = each("time", "dismissed", "dismissed on coming back")
  tab = open_with_notices([:touch_taken])
  wait(4s)
  if ending == "dismissed on coming back" {
    tab.hide()
    tab.show()
  }

  expect notices(tab) == [interrupted]
  if ending == "time" { wait(1500ms) } else { tab.click("Dismiss") }
  expect notices(tab).is_empty()
  tab.hide()
  wait(10s)
  tab.show()
  expect notices(tab).is_empty()
}
