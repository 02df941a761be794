import test_tabs { BrowserTab, css, wait }

import ../playing { are_about, laws_of_birth, laws_of_lot, resume, tick, whole_game }
import ../rules/laws { Law }

with test_tabs

fn totals(tab: BrowserTab) -> List<Text> { tab.texts(css(".estimates b")) }

test "the forecast needs all three laws, and is the same after a reload" {
  tab = resume([])
  tick(tab, ["Bloodlines", "Old Hearths"])
  expect tab.is_visible("The forecast needs all three laws.") and totals(tab).is_empty()

  tick(tab, ["Guilds Only"])
  shown = totals(tab)
  expect are_about(shown, [15.0, 4.4, 5.0])
  expect tab.texts(css(".estimates dt")) == ["average fortune", "worst-off quarter", "drowned"]
  expect not tab.is_visible("The forecast needs all three laws.")
  tab.reload()
  wait(1s)
  expect totals(tab) == shown
}

test "a tick shows at once, and the last draft's figures go with it" {
  tab = resume([])
  tick(tab, laws_of_birth)
  tab.click("Weakest First")
  expect tab.is_checked("Weakest First") and totals(tab) == [pending, pending, pending]
  wait(1s)
  expect are_about(totals(tab), [15.4, 8.2, 2.0])

  // Each of these comes before the forecast for the one before it.
  tick(tab, laws_of_lot)
  expect are_about(totals(tab), [14.3, 8.4, 1.5])
}

test "sealing doesn't wait for a forecast" {
  tab = resume([])
  for law in laws_of_birth { tab.click(law) }
  expect totals(tab) == [pending, pending, pending]
  tab.click("Seal the laws")
  expect tab.texts(css(".charter strong")) == ["Bloodlines.", "Old Hearths.", "Guilds Only."]
}

test "a later generation opens with the old laws' forecast for the new children" {
  tab = resume(copy whole_game()[..7])
  wait(1s)
  expect are_about(totals(tab), [18.3, 11.5, 1.6])
}

test "on a small phone the totals stay in view, and clear of each law as it's ticked" {
  set_time_limit(120s)
  tab = resume(copy whole_game()[..7])
  tab.resize(320, 640)
  for law in Law.all {
    tab.press_in(law.title, "space")
    wait(1s)
    shown = tab.bounding_box(css(".estimates"))
    expect shown.y + shown.height <= 640.0 and not tab.overflows_horizontally(css("html"))
    ticked = tab.bounding_box(css("label:has([aria-label='{law.title}']:checked)"))
    expect 0.0 <= ticked.y and ticked.y + ticked.height <= tab.bounding_box(css(".actions")).y
  }
}
