import test_tabs { css, open_tab, wait }

test "the page opens on the turtle at night" with test_tabs {
  tab = open_tab("/")
  wait(100ms)
  sky = tab.color_at(css("#turtle"), 400.0, 4.0)
  expect sky.b > sky.r and sky.r < 60 and sky.a == 255
}

test "the laws can't be sealed until all three are picked" with test_tabs {
  tab = open_tab("/")
  expect tab.texts(css(".figures dd")) == ["16 in 24", "9 in 24", "4 in 24"]
  tab.click("Guild Fees")
  tab.click("Examinations")
  expect tab.is_disabled("Seal the laws")
  expect tab.is_visible("Still to settle: housing and high shell.")
  tab.click("Stilt Levy")
  tab.click("Paid Places")
  tab.click("Seal the laws")
  tab.reload()
  expect tab.texts(css(".charter strong")) == ["Examinations.", "Stilt Levy.", "Paid Places."]
  expect tab.count(css("input")) == 0
}
