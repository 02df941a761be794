// What happens when the site's data is cleared while the page is open.
import test_tabs { BrowserTab, TabStorageArea, css, open_tab, wait }

import ./playing { by_birth, laws_of_birth, pick, resume, tick, vesnas_life }

with test_tabs

fn heading(tab: BrowserTab) -> Text { tab.texts(css("h2"))[0] }

fn clear_data(tab: BrowserTab) {
  for area in [TabStorageArea.unsent, TabStorageArea.local] {
    for key in tab.stored_keys(area) { tab.store(area, key, none) }
  }

  wait(1s)
}

fn open_second_tab() -> BrowserTab {
  tab = open_tab("/")
  tab.set_reduced_motion(true)
  tab.set_frame_rate(2)
  tab
}

test "clearing the data after the draw leaves you who you are, and the next choice is saved" {
  tab = resume([])
  tick(tab, laws_of_birth + ["Seal the laws"])
  tab.reload()
  tab.click("Draw the lot")
  you = heading(tab)
  clear_data(tab)
  expect you.starts_with("You are ") and heading(tab) == you and tab.is_visible("Choice 1 of 4")
  expect not tab.is_visible("Undo") and not tab.is_visible("Draw the lot")

  pick(tab, "Become a barnacle scraper")
  tab.reload()
  expect heading(tab) == you and tab.is_visible("Choice 2 of 4")
}

test "clearing the data winds neither of two tabs back, and brings back no forgotten city" {
  set_time_limit(120s)
  tab = resume(vesnas_life(by_birth))
  tabs = [tab, open_second_tab()]
  for button in ["Next generation", "Seal the laws", "Draw the lot"] { tick(tab, [button]) }
  pick(tab, "Become a barnacle scraper")
  you = heading(tab)
  clear_data(tab)
  expect tabs.all(it => heading(it) == you and it.is_visible("Choice 2 of 4"))

  tick(tabs[1], ["Undo"])
  expect tabs.all(it => heading(it) == you and it.is_visible("Choice 1 of 4"))
  expect not tabs.any(it => it.is_visible("Undo"))

  tick(tab, ["Start over", "Forget them"])
  tick(tab, laws_of_birth)
  newborns = tab.texts(css(".faces span"))
  clear_data(tab)
  expect newborns.size == 24
  for it in tabs {
    expect heading(it) == "Write the laws" and it.texts(css(".faces span")) == newborns
  }
}
