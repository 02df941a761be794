import json
import test_tabs { css, open_tab, wait }

import ./playing {
  ScreenName, heading, moves_to, option, press, record_of, resume, tick, whole_game,
}

test "the page opens on the turtle at night" with test_tabs {
  tab = open_tab("/")
  wait(100ms)
  expect tab.attribute(css("#turtle"), "aria-label")
    == "A city on a swimming turtle, with 9 on the "
      + "Rim, 7 on the Lanes, 5 on the Terraces and 3 on the Crown"
  sky = tab.color_at(css("#turtle"), 400.0, 4.0)
  expect sky.b > sky.r and sky.r < 60 and sky.a == 255
}

test "the laws can't be sealed until all three are picked" with test_tabs {
  tab = open_tab("/")
  expect tab.texts(css(".figures dd")) == ["16 in 24", "9 in 24", "4 in 24"]
  tab.click("Guild Fees")
  tab.click("Examinations")
  expect tab.is_disabled("Seal the laws")
  expect tab.is_visible("Still to settle: housing and high shell.")
  tab.click("Stilt Levy")
  tab.click("Paid Places")
  tab.click("Seal the laws")
  tab.reload()
  expect tab.texts(css(".charter strong")) == ["Examinations.", "Stilt Levy.", "Paid Places."]
  expect tab.count(css("input")) == 0
}

test "the lot is drawn once, and stands after a reload in the middle of it" with test_tabs {
  tab = open_tab("/")
  tab.set_frame_rate(2)
  for law in ["Bloodlines", "Old Hearths", "Guilds Only"] { tab.click(law) }
  tab.click("Seal the laws")
  expect not (tab.stored(:unsent, "turtle") else "").contains("draw")
  tab.click("Draw the lot")
  expect tab.is_disabled("Draw the lot") and tab.is_visible("The lot is falling…")
  saved = tab.stored(:unsent, "turtle") else ""
  expect saved.contains("draw")
  tab.reload()
  expect tab.has_text(css("h2"), "You are ") and tab.stored(:unsent, "turtle") == saved
}

test "the guide opens and closes without losing a half-made draft" with test_tabs {
  tab = open_tab("/")
  tab.click("Common Purse")
  tab.click("How it works")
  expect tab.has_text(css("dialog"), "8 for living through the dive, and 2 for saving someone")
  expect tab.has_text(css("dialog"), "likelier that they go under")
  expect tab.has_text(css("dialog"), "Whoever goes under drowns, unless a rescuer pulls them out.")
  expect tab.has_text(css("dialog"), "too few, a lot decides who is saved")
  expect tab.has_text(css("dialog"), "to spare, a lot decides which of them make a rescue")
  expect tab.has_text(css("dialog"), "this generation is rehearsed 500 times")
  expect tab.has_text(css("dialog"), "Press “Hold to compare” and tick other laws")
  expect tab.has_text(css("dialog"), "“Undo” takes back your last move")
  tab.click("Close")
  expect tab.count(css("dialog")) == 0 and tab.is_checked("Common Purse")
}

test "every screen fits a phone" with test_tabs {
  set_time_limit(120s)
  for moves in [
    moves_to(:ballot), moves_to(:sealed), moves_to(:first_choice), moves_to(:reckoning),
    whole_game(),
  ] {
    tab = resume(moves)
    tab.resize(360, 740)
    expect not tab.overflows_horizontally(css("html"))
    tab.close()
  }
}

test "starting over from a later ballot puts the keyboard on the new city's heading"
    with test_tabs {
  tab = resume(moves_to(:ballot, generation: 2))
  tab.press_in("Start over", "enter")
  tab.press_in("Forget them", "enter")
  wait(1s)
  expect tab.texts(css("h2")) == ["Write the laws"] and tab.is_focused(css("h2"))
}

test "each screen starts afresh when another generation takes its place" with test_tabs {
  set_time_limit(120s)
  for screen in [ScreenName.ballot, :sealed, :first_choice, :reckoning] {
    tab = resume(moves_to(screen))
    if screen == :reckoning { tab.click("Best on average") }
    tab.focus("How it works")
    tab.store(:unsent, "turtle", json.encode(record_of(moves_to(screen, generation: 2))))
    wait(1s)
    expect tab.is_focused(css("h2"))

    shown = tab.texts(css("main"))
    tab.reload()
    wait(1s)
    expect tab.texts(css("main")) == shown
    tab.close()
  }
}

test "the example in README.md runs as it's shown, in a new city" with test_tabs {
  set_time_limit(120s)
  tab = open_tab("/")
  tab.set_frame_rate(2)
  tick(tab, ["Bloodlines", "Old Hearths", "Guilds Only"])
  expect tab.is_visible("The forecast")
  for button in ["Seal the laws", "Draw the lot"] { press(tab, button) }
  wait(2s)
  expect heading(tab).starts_with("You are ")

  for title in ["Become a barnacle scraper", "Live on the Rim", "Work double tides"] {
    press(tab, option(title))
  }

  expect tab.texts(css(".bar b"))[0] == "Barred by the law of Guilds Only."
  press(tab, option("Stay at home"))
  wait(3s)
  for button in ["Judge your laws ↓", "Next generation"] { press(tab, button) }
  expect heading(tab) == "Amend the laws"
}
