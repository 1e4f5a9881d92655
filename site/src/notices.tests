import test_tabs { css, wait }
import ./helpers { open_studio }

with test_tabs

const interrupted = "That stroke was interrupted, so it painted nothing."

test "a stroke that's interrupted by leaving the page is explained on coming back" {
  set_time_limit(120s)
  tab = open_studio()
  tab.click("Pause")
  tab.press_in(css(".surface"), "enter")
  for _ in 0..10 { tab.press("left") }
  tab.hide()
  wait(10s)
  tab.show()
  wait(4s)
  expect tab.is_visible(interrupted) and tab.is_disabled("Undo")
}
