import test_tabs { BrowserTab, css, open_tab, wait }

import ../playing { pick, resume, whole_game }
import ../rules/choices { Stage }
import ../words/options

with test_tabs

fn ticked(tab: BrowserTab) -> List<Text> { tab.texts(css("label:has(:checked) strong")) }

fn open_second_tab() -> BrowserTab {
  tab = open_tab("/")
  tab.set_reduced_motion(true)
  tab.set_frame_rate(2)
  tab
}

test "an amendment is still ticked after a reload" {
  tab = resume(copy whole_game()[..7])
  tab.click("Weakest First")
  tab.reload()
  expect ticked(tab) == ["Bloodlines", "Old Hearths", "Weakest First"]
}

test "a tick that was never sealed doesn't pass for the old law in a later generation" {
  first = resume([])
  first.click("Guild Fees")

  second = open_second_tab()
  for law in ["Bloodlines", "Old Hearths", "Guilds Only", "Seal the laws"] { second.click(law) }
  wait(1s)
  second.click("Draw the lot")
  for stage in Stage.all { pick(second, options.title(stage.fallback)) }
  second.click("Next generation")
  wait(1s)
  expect ticked(first) == ["Bloodlines", "Old Hearths", "Guilds Only"]
}
