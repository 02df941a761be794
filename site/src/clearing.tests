// What happens when the site's data is cleared while the page is open.
import json
import random
import test_tabs { BrowserTab, TabStorageArea, css, wait }

import ./playing {
  found_new_city, heading, laws_of_birth, open_another_tab, pick, press, record_of, resume,
  seal_laws_of_birth, tick, ticked, vesnas_life, warns,
}
import ./rules/game { Record }
import ./rules/samples { by_birth }

with test_tabs

fn clear_data(tab: BrowserTab) {
  for area in [TabStorageArea.unsent, TabStorageArea.local] {
    for key in tab.stored_keys(area) { tab.store(area, key, none) }
  }

  wait(1s)
}

test "clearing the data after the draw leaves you who you are, and the next choice is saved" {
  tab = resume([])
  seal_laws_of_birth(tab)
  tab.reload()
  tab.click("Draw the lot")
  you = heading(tab)
  clear_data(tab)
  expect you.starts_with("You are ") and heading(tab) == you and tab.is_visible("Choice 1 of 4")
  expect not tab.is_visible("Undo") and not tab.is_visible("Draw the lot")

  pick(tab, "Become a barnacle scraper")
  tab.reload()
  expect heading(tab) == you and tab.is_visible("Choice 2 of 4")
}

test "clearing the data winds neither of two tabs back, and brings back no forgotten city" {
  set_time_limit(120s)
  tab = resume(vesnas_life(by_birth))
  tabs = [tab, open_another_tab()]
  for button in ["Next generation", "Seal the laws", "Draw the lot"] { press(tab, button) }
  pick(tab, "Become a barnacle scraper")
  you = heading(tab)
  clear_data(tab)
  expect tabs.all(it => heading(it) == you and it.is_visible("Choice 2 of 4"))

  press(tabs[1], "Undo")
  expect tabs.all(it => heading(it) == you and it.is_visible("Choice 1 of 4"))
  expect not tabs.any(it => it.is_visible("Undo"))

  found_new_city(tab)
  tick(tab, laws_of_birth)
  newborns = tab.texts(css(".faces span"))
  clear_data(tab)
  expect newborns.size == 24
  for it in tabs {
    expect heading(it) == "Write the laws" and it.texts(css(".faces span")) == newborns
  }
}

// All that tells one point in a game from another, whether or not it's saved.
fn place(tab: BrowserTab) -> List<Text> {
  tab.texts(css("main :is(hgroup, h3, .undo, .figures, .gallery, label:has(:checked))"))
}

// Opens a game that an earlier version saved in this area.
fn open_old_save(area: TabStorageArea, old_save: Record) -> BrowserTab {
  tab = open_another_tab()
  tab.store(area, "turtle", json.encode(old_save))
  tab.reload()
  tab
}

// Ticks a law that the ballot lacks, or else makes a move.
fn go_forward(tab: BrowserTab) {
  lacking = tab.texts(css(".ballot:not(:has(:checked)) label:first-of-type strong"))
  press(tab, lacking.first() else css(".actions .primary, .offers li:first-child .offer"))
}

test "at any point in two tabs' play, clearing changes nothing, and the next press is saved" {
  set_time_limit(5m)
  area = each(TabStorageArea.unsent, TabStorageArea.local)
  tabs = [open_old_save(area, record_of([:seal(by_birth)])), open_another_tab()]
  var rng = random.new(Int(area))
  for step in 0..24 {
    tab = tabs[rng.below(2)]
    if rng.below(4) == 0 { tab.reload() }
    if rng.below(4) == 0 {
      tab.set_storage_full(true)
      go_forward(tab)
      tab.set_storage_full(false)
    }

    wait(1s)
    (places, before) = (tabs.map(place), place(tab))
    clear_data(tab)
    expect tabs.map(place) == places and tab.stored(:unsent, "turtle") is none

    if step == 15 {
      found_new_city(tab)
    } else if tab.is_visible("Undo") and rng.below(4) == 0 {
      press(tab, "Undo")
    } else {
      go_forward(tab)
    }

    // A tab that's opened now can only know what was saved.
    witness = open_another_tab()
    wait(1s)
    expect place(witness) != before
    expect tabs.all(it => place(it) == place(witness) and not warns(it))
    witness.close()
  }
}

test "clearing gives no second lot to a tab that another has gone ahead of" {
  set_time_limit(120s)
  behind = open_old_save(each(TabStorageArea.unsent, TabStorageArea.local), record_of([]))
  behind.set_storage_full(true)
  seal_laws_of_birth(behind)
  behind.set_storage_full(false)

  ahead = open_another_tab()
  seal_laws_of_birth(ahead)
  press(ahead, "Draw the lot")
  you = heading(ahead)
  clear_data(ahead)
  behind.set_storage_full(each(false, true))
  press(behind, "Draw the lot")
  expect heading(behind) == "The laws are sealed" and warns(behind)
  expect you.starts_with("You are ") and heading(ahead) == you
}

test "clearing the data loses no tick, and no lot that's still falling" {
  tab = resume([])
  tick(tab, ["Guild Fees", "Rooms by Lot"])
  clear_data(tab)
  expect ticked(tab) == ["Guild Fees", "Rooms by Lot"]
  tick(tab, ["Paid Places"])
  tab.reload()
  expect ticked(tab) == ["Guild Fees", "Rooms by Lot", "Paid Places"]
  expect tab.texts(css(".faces span"))[0] == "Pia"

  // The clearing takes the first second of the fall.
  tab.set_reduced_motion(false)
  press(tab, "Seal the laws")
  tab.click("Draw the lot")
  clear_data(tab)
  wait(1400ms)
  expect tab.is_visible("The lot is falling…")
  wait(400ms)
  you = heading(tab)
  expect you.starts_with("You are ") and not warns(tab) and not tab.is_visible("Undo")

  pick(tab, "Become a barnacle scraper")
  tab.reload()
  expect heading(tab) == you and tab.is_visible("Choice 2 of 4")
}
