import test_tabs { css, open_tab, wait }

test "the page opens on the turtle at night" with test_tabs {
  tab = open_tab("/")
  wait(100ms)
  sky = tab.color_at(css("#turtle"), 400.0, 4.0)
  expect sky.b > sky.r and sky.r < 60 and sky.a == 255
}
