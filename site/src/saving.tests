// What happens when the browser can't save the game.
import json
import test_tabs { BrowserTab, css, open_blank_tab, wait }

import ./playing {
  heading, moves_to, open_another_tab, pick, record_of, resume, seal_laws_of_birth, warns,
}
import ./rules/choices { Stage }
import ./rules/samples { by_birth, by_lot }
import ./words/options

with test_tabs

const not_drawn = "The lot can’t be drawn until the game can be saved."

test "a lot that can't be saved isn't shown, so a reload can't draw a second one" {
  tab = resume([:seal(by_lot)])
  expect not warns(tab) and not tab.is_visible(not_drawn)
  tab.set_storage_full(true)
  for _ in 0..2 {
    tab.click("Draw the lot")
    wait(3s)
    expect heading(tab) == "The laws are sealed" and tab.is_visible(not_drawn) and warns(tab)
    tab.reload()
  }

  tab.click("Draw the lot")
  tab.set_storage_full(false)
  wait(1s)
  tab.click("Draw the lot")
  you = heading(tab)
  expect you.starts_with("You are ") and not warns(tab)
  tab.reload()
  expect heading(tab) == you
}

test "a lot that can't be saved isn't shown, even if the save is from before the seal" {
  tab = resume(moves_to(:reckoning))
  tab.set_storage_full(true)
  for button in ["Next generation", "Seal the laws", "Draw the lot"] {
    wait(1s)
    tab.click(button)
  }

  expect heading(tab) == "The laws are sealed" and tab.is_visible(not_drawn) and warns(tab)

  // The moves that were waiting are saved along with the lot.
  tab.set_storage_full(false)
  wait(1s)
  tab.click("Draw the lot")
  you = heading(tab)
  tab.reload()
  expect you.starts_with("You are ") and heading(tab) == you
  expect tab.is_visible("Generation 2 of 5 · The Fat Years")
}

test "a tab that couldn't save its lot follows the tab that could" {
  first = resume([])
  seal_laws_of_birth(first)
  first.set_storage_full(true)
  first.click("Draw the lot")
  first.set_storage_full(false)

  second = open_another_tab()
  second.click("Draw the lot")
  wait(1s)
  expect heading(second).starts_with("You are ") and heading(first) == heading(second)
  expect not warns(first)
}

test "a tab with unsaved moves can't draw over another tab's lot" {
  first = resume([])
  first.set_storage_full(true)
  seal_laws_of_birth(first)
  first.set_storage_full(false)

  second = open_another_tab()
  seal_laws_of_birth(second)
  second.click("Draw the lot")
  you = heading(second)
  first.click("Draw the lot")
  wait(1s)
  expect heading(first) == "The laws are sealed" and warns(first)
  first.reload()
  expect you.starts_with("You are ") and heading(first) == you and heading(second) == you
}

test "a game that has been saved goes on being saved once the rest of the storage is filled" {
  set_time_limit(120s)
  tab = resume([])
  seal_laws_of_birth(tab)

  // Chromium keeps 5 MiB for a site, of which Stet uses up to 200 bytes. What this leaves is too
  // little for the moves of two lives.
  saved = tab.stored(:unsent, "turtle") else ""
  tab.store(:local, "filler", "x".repeat(5 * 1024 * 1024 - saved.size - 256))
  for _ in 0..2 {
    tab.click("Draw the lot")
    for stage in Stage.all { pick(tab, options.title(stage.fallback)) }
    tab.click("Next generation")
    seal_laws_of_birth(tab)
  }

  expect not warns(tab)
  tab.reload()
  expect tab.is_visible("Generation 3 of 5 · The Coughing Years")
}

test "a city that was never saved can be played, since a reload founds another" {
  tab = open_blank_tab()
  tab.set_reduced_motion(true)
  tab.set_frame_rate(4)
  tab.visit("/")
  tab.set_storage_full(true)
  var cities = Set<List<Text>>()
  for _ in 0..2 {
    seal_laws_of_birth(tab)
    cities.add(tab.texts(css(".unborn span")))
    tab.click("Draw the lot")
    expect heading(tab).starts_with("You are ") and warns(tab)
    tab.reload()
  }

  expect cities.size == 2
}

test "the player is warned for just as long as moves go unsaved" {
  tab = resume([:seal(by_birth), :draw(20)])
  tab.set_storage_full(true)
  pick(tab, "Become a barnacle scraper")
  wait(1m)
  expect warns(tab)
  tab.set_storage_full(false)
  pick(tab, "Live on the Rim")
  expect not warns(tab)
  tab.reload()
  expect tab.texts(css("#question")) == ["At 40. How will you spend your best years?"]
}

test "a game that an earlier version saved goes on, has one draw, and can be forgotten" {
  tab = open_blank_tab()
  tab.store(:local, "turtle", json.encode(record_of([:seal(by_lot)])))
  tab.set_reduced_motion(true)
  tab.set_frame_rate(4)
  tab.visit("/")
  tab.set_storage_full(true)
  tab.click("Draw the lot")
  expect heading(tab) == "The laws are sealed" and tab.is_visible(not_drawn)

  tab.set_storage_full(false)
  wait(1s)
  tab.click("Draw the lot")
  you = heading(tab)
  tab.reload()
  expect you.starts_with("You are ") and heading(tab) == you

  tab.click("Start over")
  tab.click("Forget them")
  tab.reload()
  expect heading(tab) == "Write the laws" and tab.stored(:local, "turtle") is none
}

test "starting over in a tab that has fallen behind leaves another tab's city alone" {
  first = resume([])
  first.set_storage_full(true)
  seal_laws_of_birth(first)
  first.set_storage_full(false)

  second = open_another_tab()
  seal_laws_of_birth(second)
  second.click("Start over")
  second.click("Forget them")
  seal_laws_of_birth(second)

  first.click("Start over")
  first.click("Forget them")
  wait(1s)
  expect heading(second) == "The laws are sealed"
}

test "an undo that can't be saved gives the warning, and is saved with the next move" {
  tab = resume(moves_to(:last_choice))
  tab.set_storage_full(true)
  tab.click("Undo")
  expect warns(tab) and tab.is_visible("Choice 3 of 4")
  tab.set_storage_full(false)
  tab.click("Undo")
  expect not warns(tab)
  tab.reload()
  expect tab.is_visible("Choice 2 of 4")
}

test "a refused draw is forgotten once its seal is undone, in this tab or another" {
  set_time_limit(120s)

  // The page makes the save itself. With an unpadded one it would stay unsaved, and follow no tab.
  tab = resume([])
  seal_laws_of_birth(tab)
  tab.set_storage_full(true)
  tab.click("Draw the lot")
  expect tab.is_visible(not_drawn)
  tab.set_storage_full(false)

  undoing = if each(true, false) { tab } else { open_another_tab() }
  for button in ["Undo", "Seal the laws"] {
    undoing.click(button)
    wait(1s)
  }

  expect heading(tab) == "The laws are sealed" and not tab.is_visible(not_drawn) and not warns(tab)
}

test "an unsaved undo can't be used to draw over another tab's lot" {
  first = resume([:seal(by_birth)])
  first.set_storage_full(true)
  first.click("Undo")
  first.set_storage_full(false)

  second = open_another_tab()
  second.click("Draw the lot")
  you = heading(second)
  for button in ["Weakest First", "Seal the laws", "Draw the lot", "Undo"] {
    wait(1s)
    first.click(button)
    expect not heading(first).starts_with("You are ") and warns(first)
  }

  first.reload()
  expect you.starts_with("You are ") and heading(first) == you and heading(second) == you
}
