import test_tabs { css, open_tab, wait }

test "the clouds move, and the mountains don't" with test_tabs {
  tab = open_tab("/")
  wait(100ms)
  (cloud, rock) =
    (tab.color_at(css("canvas"), 200.0, 420.0), tab.color_at(css("canvas"), 580.0, 560.0))
  wait(1s)
  expect tab.color_at(css("canvas"), 200.0, 420.0) != cloud
  expect tab.color_at(css("canvas"), 580.0, 560.0) == rock
}
