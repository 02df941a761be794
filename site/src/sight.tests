// What can be seen after a press, without scrolling.
import json
import test_tabs { BrowserTab, css, wait }

import ./playing {
  is_in_sight, laws_of_birth, moves_to, option, record_of, resume_on_phone, tap, vesnas_life, warns,
}
import ./rules/samples { by_birth }

with test_tabs

// Taps a button from the foot of the page, or from as near to the top as it can be reached.
fn scroll_and_tap(tab: BrowserTab, button: Str, from_foot: Bool) {
  tab.scroll_by(css("html"), 0.0, if from_foot { 9999.0 } else { -9999.0 })
  tap(tab, [button])
}

test "on a short screen, the heading and Undo are in sight after “Next generation” and a seal" {
  set_time_limit(120s)
  (width, height) = each((740, 360), (640, 320), (320, 553))
  tab = resume_on_phone(vesnas_life(by_birth), width, height)
  for (button, title) in [
    ("Next generation", "Amend the laws"),
    ("Seal the laws", "The laws are sealed"),
    ("Undo", "Amend the laws"),
  ] {
    tap(tab, [button])
    expect is_in_sight(tab, css("h2", text: title), height) and is_in_sight(tab, "Undo", height)
  }
}

test "on a short screen, the warning covers neither Undo nor the question" {
  set_time_limit(120s)
  (width, height) = each((375, 553), (640, 320))
  tab = resume_on_phone([], width, height)
  tab.store(:unsent, "turtle", none)
  tab.store(:local, "turtle", json.encode(record_of(moves_to(:first_choice))))
  tab.reload()
  tab.set_storage_full(true)
  for title in ["Become a barnacle scraper", "Live on the Rim", "Keep an open table"] {
    scroll_and_tap(tab, option(title), from_foot: true)
    for target in [css(".unsaved"), css(".undo"), css("#question")] {
      expect is_in_sight(tab, target, height)
    }

    expect not tab.bounding_box("Undo").overlaps(tab.bounding_box(css("#question")))
  }
}

// The smallest, upright and sideways, and then the shortest with the turtle beside the words.
const screens = [(320, 553), (375, 553), (640, 320), (740, 360), (833, 320), (932, 430)]

fn expect_in_sight(tab: BrowserTab, needed: Str, height: Int) {
  expect is_in_sight(tab, css(needed), height)
  for extra in [css(".undo"), css(".unsaved")] {
    expect not tab.is_visible(extra) or is_in_sight(tab, extra, height)
  }
}

test "whatever a move or an undo brings is in sight, on any short screen, warning or none" {
  set_time_limit(6m)
  (width, height) = screens[each(0..screens.size)]
  is_full = each(false, true)
  tab = resume_on_phone(moves_to(:reckoning, generation: 4), width, height)
  tab.set_storage_full(is_full)
  for at, button in ["Next generation", "Undo", "Next generation", "Seal the laws", "Undo"] {
    scroll_and_tap(tab, button, from_foot: at < 2)
    expect_in_sight(tab, "hgroup", height)
    expect warns(tab) == is_full
  }

  // The warning stays, wherever the page is scrolled to.
  for distance in [9999.0, -9999.0] {
    tab.scroll_by(css("html"), 0.0, distance)
    expect not is_full or is_in_sight(tab, css(".unsaved"), height)
  }

  tap(tab, ["Seal the laws"])
  tab.set_storage_full(false)
  scroll_and_tap(tab, "Draw the lot", from_foot: true)
  expect_in_sight(tab, "#turtle", height)
  wait(3s)
  expect_in_sight(tab, "#question", height)

  tab.set_storage_full(is_full)
  first = css(".offers li:first-child .offer")
  for at, button in [first, "Undo", first, first, first, "Undo", first] {
    scroll_and_tap(tab, button, from_foot: at % 2 == 0)
    expect_in_sight(tab, "#question", height)
  }

  scroll_and_tap(tab, first, from_foot: true)
  expect_in_sight(tab, "#turtle", height)
  wait(3s)
  expect_in_sight(tab, "hgroup", height)
  for button in ["Read your five lives", "Undo"] {
    scroll_and_tap(tab, button, from_foot: true)
    expect_in_sight(tab, "h2", height)
  }
}

test "a refused draw leaves the heading in sight, and an unsaved city's draw can be watched" {
  set_time_limit(4m)
  (width, height) = screens[each(0..screens.size)]
  tab = resume_on_phone([:seal(by_birth)], width, height)
  tab.set_storage_full(true)
  tap(tab, ["Draw the lot"])
  expect tab.is_visible("The lot can’t be drawn until the game can be saved.")
  expect_in_sight(tab, "hgroup", height)

  tab.store(:unsent, "turtle", none)
  tab.reload()
  for law in laws_of_birth { tab.press_in(law, "space") }
  for button in ["Seal the laws", "Draw the lot"] { scroll_and_tap(tab, button, from_foot: true) }
  expect tab.is_visible("The lot is falling…") and warns(tab)
  expect_in_sight(tab, "#turtle", height)
}

test "“Judge your laws” brings all of the chart and its heading into sight" {
  (width, height) = each((1280, 800), (375, 553))
  tab = resume_on_phone(vesnas_life(by_birth), width, height)
  tap(tab, ["Judge your laws ↓"])
  expect is_in_sight(tab, css("h3", text: "The laws you might have written"), height)
  expect is_in_sight(tab, css("#chart"), height)
}
