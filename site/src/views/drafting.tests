import random
import test_tabs { BrowserTab, css, open_tab, wait }

import ../playing { pick, resume, whole_game }
import ../rules/choices { Stage }
import ../words/options

with test_tabs

fn ticked(tab: BrowserTab) -> List<Text> { tab.texts(css("label:has(:checked) strong")) }

fn open_second_tab() -> BrowserTab {
  tab = open_tab("/")
  tab.set_reduced_motion(true)
  tab.set_frame_rate(2)
  tab
}

test "an amendment is still ticked after a reload" {
  tab = resume(copy whole_game()[..7])
  tab.click("Weakest First")
  tab.reload()
  expect ticked(tab) == ["Bloodlines", "Old Hearths", "Weakest First"]
}

test "a tick that was never sealed doesn't pass for the old law in a later generation" {
  first = resume([])
  first.click("Guild Fees")

  second = open_second_tab()
  for law in ["Bloodlines", "Old Hearths", "Guilds Only", "Seal the laws"] { second.click(law) }
  wait(1s)
  second.click("Draw the lot")
  for stage in Stage.all { pick(second, options.title(stage.fallback)) }
  second.click("Next generation")
  wait(1s)
  expect ticked(first) == ["Bloodlines", "Old Hearths", "Guilds Only"]
}

test "whatever is pressed in either tab, the other tab and a reload show the same" {
  set_time_limit(240s)
  tabs = [resume([]), open_second_tab()]
  var rng = random.new(1)

  // A screen's main button, or any law or open option. These presses reach the second generation.
  for _ in 0..20 {
    (pressed, other) = if rng.chance(0.5) { (tabs[0], tabs[1]) } else { (tabs[1], tabs[0]) }
    controls = css(".ballot label:not(:has(:checked)) strong, .offer:enabled strong")
    can_go_on = pressed.count(css(".actions .primary:enabled")) == 1
    if rng.choice(pressed.texts(controls)) is some(title) and (not can_go_on or rng.chance(0.6)) {
      pressed.click(css("strong", text: title))
    } else {
      pressed.click(css(".actions .primary"))
    }

    wait(1s)
    shown = (pressed.texts(css("main")), ticked(pressed))
    expect (other.texts(css("main")), ticked(other)) == shown
    pressed.reload()
    wait(1s)
    expect (pressed.texts(css("main")), ticked(pressed)) == shown
  }

  expect tabs[0].has_text(css(".eyebrow"), "Generation 2")
}
