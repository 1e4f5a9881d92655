import test_tabs { becomes_true, wait }
import ./helpers { open_studio }

with test_tabs

test "a canceled video saves nothing, and the next one is saved whole" {
  set_time_limit(5m)
  tab = open_studio()
  for button in ["Save", "Looping video, 640 × 360", "Make the video", "Cancel"] {
    tab.click(button)
  }

  wait(1s)
  expect tab.downloads().is_empty() and not tab.is_visible("Cancel")
  for button in ["Save", "Looping video, 640 × 360", "Make the video"] { tab.click(button) }
  expect becomes_true(2m, () => not tab.is_visible("Cancel"))
  [video] = tab.downloads() else panic("there should be one download")
  expect video.name == "wind-through-the-pass.webm" and video.body.size > 100_000
  expect video.body.starts_with([0x1a, 0x45, 0xdf, 0xa3])
}
