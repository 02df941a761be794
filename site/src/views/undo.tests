import test_tabs { BrowserTab, TabStorageArea, css, open_blank_tab, wait }

import ../playing {
  heading, is_in_sight, laws_of_birth, moves_to, option, press, resume, tap, tick, ticked,
  vesnas_life, whole_game,
}
import ../rules/game { Move }
import ../rules/samples { by_birth, by_lot, by_wealth }

with test_tabs

fn question(tab: BrowserTab) -> Text { tab.texts(css("#question"))[0] }

fn pearls(tab: BrowserTab) -> Text { tab.texts(css(".figures dd"))[0] }

fn picture(tab: BrowserTab) -> Text { tab.attribute(css("#turtle"), "aria-label") else "" }

fn real_totals(tab: BrowserTab) -> List<Text> { tab.texts(css(".others .figures dd")) }

fn offers_undo(tab: BrowserTab) -> Bool { tab.is_visible("Undo") }

fn choose(tab: BrowserTab, titles: [Str]) {
  for title in titles { press(tab, option(title)) }
}

test "undoing a seal leaves its laws ticked, to be sealed again or changed" {
  tab = resume([])
  tick(tab, laws_of_birth)
  expect not offers_undo(tab) and tab.is_visible("They’re final once the lot is drawn.")
  press(tab, "Seal the laws")
  press(tab, "Undo")
  for _ in 0..2 {
    expect heading(tab) == "Write the laws" and ticked(tab) == laws_of_birth
    expect tab.texts(css(".estimates b")) == ["15.0", "4.4", "5.1"] and not offers_undo(tab)
    tab.reload()
    wait(1s)
  }

  tab.click("Weakest First")
  press(tab, "Seal the laws")
  expect tab.texts(css(".charter strong")) == ["Bloodlines.", "Old Hearths.", "Weakest First."]
}

const nils_is_drawn: List<Move> = [:seal(by_wealth), :draw(1)]

test "undoing a choice takes back its pay, and what the others did after it" {
  tab = resume(nils_is_drawn)
  choose(tab, ["Become a barnacle scraper"])
  expect pearls(tab) == "15" and tab.has_text(css(".line"), "You are 7th of 24.")
  expect tab.texts(css(".offer:disabled strong")) == ["Live on the Crown"]
  expect picture(tab).contains(" 6 on the Crown")

  press(tab, "Undo")
  expect question(tab) == "At 16. What work will you do?" and tab.is_focused(css("#question"))
  expect tab.texts(css(".figures dd"))[..2] == ["12", "none yet"]
  expect tab.texts(css(".effects"))[3].ends_with("3 of 4 left")
  expect picture(tab).contains(" 3 on the Crown")

  choose(tab, ["Become a tide-reader"])
  expect pearls(tab) == "25" and tab.has_text(css(".line"), "You are 2nd of 24.")
  expect tab.texts(css(".effects"))[3].ends_with("4 of 5 left")
}

fn biographies(tab: BrowserTab) -> List<List<Text>> {
  List.filled_by(24, rank => {
    press(tab, css(".gallery li:nth-child({rank + 1}) button"))
    told = tab.texts(css("dialog :is(h2, p, dd)"))
    tab.press("escape")
    told
  })
}

test "a slip that's undone leaves no trace in the save or in any biography" {
  set_time_limit(180s)
  [slipped, direct] = [true, false].map(slips => {
    tab = resume(nils_is_drawn)
    if slips {
      choose(tab, ["Become a barnacle scraper"])
      press(tab, "Undo")
    }

    choose(tab, ["Become a tide-reader", "Live on the Crown", "Keep an open table", "Stay at home"])
    expect heading(tab) == "Nils Nacre lived" and tab.texts(css(".total dd")) == ["26"]
    expect real_totals(tab) == ["16.6", "7.0", "2"]
    ending = (tab.stored(:unsent, "turtle"), biographies(tab))
    tab.close()
    ending
  }) else panic("there are two games")

  expect slipped == direct and Set.of(direct.1).size == 24
}

// The page saved this before it had Undo.
const old_save = concat([
  `{"seed":7,"moves":[`,
  `{"seal":{"work":"bloodlines","housing":"hearths","shell":"guilds"}},{"draw":20},`,
  `{"choose":{"trade":"scraper"}},{"choose":{"home":"rim"}},{"choose":{"pursuit":"toil"}}],`,
  `"amendments":[]}`,
]).utf8_lossy()

test "undo works in a game that was already saved, and ends with the last choice" {
  set_time_limit(120s)
  tab = open_blank_tab()
  tab.set_frame_rate(2)
  tab.visit("/")
  tab.store(each(TabStorageArea.unsent, TabStorageArea.local), "turtle", old_save)
  tab.reload()
  expect pearls(tab) == "9"
  press(tab, "Undo")
  for _ in 0..2 {
    expect question(tab) == "At 40. How will you spend your best years?" and pearls(tab) == "5"
    tab.reload()
  }

  press(tab, "Undo")
  expect question(tab) == "At 25. Where will you live?" and pearls(tab) == "5"
  choose(tab, ["Live on the Rim", "Work double tides", "Stay at home"])
  expect heading(tab) == "The turtle dives" and not offers_undo(tab)
  wait(3s)
  for _ in 0..2 {
    expect heading(tab) == "Vesna Winkle drowned" and tab.texts(css(".total dd")) == ["1"]
    expect real_totals(tab) == ["16.0", "6.5", "3"] and not offers_undo(tab)
    tab.reload()
  }
}

test "undoing “Next generation” brings back the chart, and drops the ticks" {
  set_time_limit(120s)
  tab = resume(vesnas_life(by_birth))
  press(tab, "Next generation")
  children = tab.texts(css(".faces li"))
  tick(tab, ["Common Purse"])
  press(tab, "Undo")
  expect heading(tab) == "Vesna Winkle drowned" and not offers_undo(tab)
  expect tab.texts(css(".verdict b")) == ["23rd", "58th"]

  press(tab, "Next generation")
  expect children.size == 24 and tab.texts(css(".faces li")) == children
  expect ticked(tab) == laws_of_birth
}

test "undo in the book returns to the screen after the fifth dive" {
  set_time_limit(120s)
  tab = resume(whole_game())
  press(tab, "Undo")
  expect heading(tab).starts_with("Hana Marlin ") and tab.is_focused(css("h2"))
  expect tab.is_visible("Read your five lives") and not offers_undo(tab)
}

test "undo stops at the draw, so there's no second lot and no law written after it" {
  tab = resume([:seal(by_lot)])
  tab.set_reduced_motion(false)
  expect offers_undo(tab)
  tab.click("Draw the lot")
  expect tab.is_visible("The lot is falling…") and not offers_undo(tab)
  wait(3s)
  you = heading(tab)
  expect you.starts_with("You are ") and not offers_undo(tab)
  choose(tab, ["Become a barnacle scraper"])
  press(tab, "Undo")
  for _ in 0..2 {
    expect heading(tab) == you and not offers_undo(tab)
    tab.reload()
  }
}

fn on_small_phone(moves: List<Move>) -> BrowserTab {
  tab = resume(moves)
  tab.resize(320, 640)
  tab
}

// Goes by Tab or Shift+Tab until the target has the focus, and then presses a key.
fn reach(tab: BrowserTab, target: Str, toward: Str = "tab", key: Str = "enter") {
  for _ in 0..40 {
    if tab.is_focused(target) { break }
    tab.press(toward)
  }

  expect tab.is_focused(target)
  tab.press(key)
  wait(1s)
}

test "on a small phone, a seal and a new generation can be undone by keyboard alone" {
  set_time_limit(120s)
  tab = on_small_phone([])
  reach(tab, "Bloodlines", key: "space")
  reach(tab, "Old Hearths", key: "space")
  reach(tab, "Paid Places", key: "down")
  reach(tab, "Seal the laws")
  reach(tab, "Undo", toward: "shift+tab")
  expect ticked(tab) == laws_of_birth and tab.is_focused(css("h2"))
  tab.close()

  later = on_small_phone(vesnas_life(by_birth))
  reach(later, "Next generation")
  reach(later, "Bloodlines", key: "up")
  reach(later, "Undo", toward: "shift+tab", key: "space")
  expect heading(later) == "Vesna Winkle drowned" and later.is_focused(css("h2"))
}

test "on a small phone, Undo is in sight after every slip, and a finger can press it" {
  set_time_limit(180s)
  tab = on_small_phone([])
  tap(tab, laws_of_birth + ["Seal the laws"])
  expect is_in_sight(tab, "Undo", 640)
  tap(tab, ["Undo"])
  expect heading(tab) == "Write the laws" and ticked(tab) == laws_of_birth
  tab.close()

  later = on_small_phone(nils_is_drawn)
  for title in ["Become a tide-reader", "Live on the Crown", "Voyage to the horizon"] {
    asked = question(later)
    tap(later, [option(title)])
    expect is_in_sight(later, "Undo", 640)
    tap(later, ["Undo"])
    expect question(later) == asked
    tap(later, [option(title)])
  }

  tap(later, [option("Stay at home"), "Next generation"])
  expect is_in_sight(later, "Undo", 640)
  tap(later, ["Common Purse", "Undo"])
  expect heading(later) == "Nils Nacre lived"
}

test "at any width, Undo covers no words, and nothing scrolls sideways" {
  set_time_limit(180s)
  for moves in [
    moves_to(:sealed),
    moves_to(:second_choice),
    moves_to(:last_choice),
    moves_to(:ballot, generation: 3),
    whole_game(),
  ] {
    tab = resume(moves)
    for width in [320, 390, 481, 833, 1280] {
      tab.resize(width, 640)
      button = tab.bounding_box("Undo")
      words =
        tab.bounding_boxes(css("canvas, h1, h2, h3, .eyebrow, .lead, .omen, .figures, .offer"))
      expect not words.any(box => box.overlaps(button))
      expect not tab.overflows_horizontally(css("html")) and not tab.overflows_horizontally("Undo")
    }

    tab.close()
  }
}

test "quick presses each take back one move, and a key that's held down takes back one" {
  for (moves, left) in [
    (moves_to(:last_choice), "Choice 2 of 4"),
    (moves_to(:sealed, generation: 2), "Vesna Winkle drowned"),
  ] {
    tab = resume(moves)
    tab.double_click("Undo")
    expect tab.is_visible(left)
    tab.close()
  }

  held = resume(moves_to(:last_choice))
  held.focus("Undo")
  held.key_down("enter")
  for _ in 0..3 { held.key_repeat("enter") }
  held.key_up("enter")
  expect held.is_visible("Choice 3 of 4")
}
