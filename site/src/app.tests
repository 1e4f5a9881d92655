import test_tabs { css, open_tab }

test "the page opens on dark mountains against a bright sky" with test_tabs {
  tab = open_tab("/")
  expect tab.color_at(css("canvas"), 190.0, 165.0).r == 255
  expect tab.color_at(css("canvas"), 900.0, 190.0).r < 120
}
