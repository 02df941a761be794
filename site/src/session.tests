import json
import test_tabs { BrowserTab, css, open_tab, wait }

import ./playing {
  ScreenName, heading, moves_to, open_another_tab, pick, record_of, resume, seal_laws_of_birth,
  seed, whole_game,
}
import ./rules/births
import ./rules/choices { Stage }
import ./rules/samples { by_birth, by_lot, by_wealth }

with test_tabs

test "a whole game can be played by clicking, and every barred option says why" {
  set_time_limit(180s)
  tab = resume([])
  var names = List<Text>(), barred = 0
  for laws in [by_wealth, by_birth, by_lot, by_birth, by_wealth] {
    for subject in Subject.all { tab.click(laws.on(subject).title) }
    tab.click("Seal the laws")
    tab.click("Draw the lot")
    names.push(heading(tab).replace("You are ", ""))
    for _ in 0..4 {
      causes = tab.texts(css(".offer:disabled .bar b"))
      expect causes.size == tab.count(css(".offer:disabled")) and tab.count(css(".offer")) == 4
      barred += causes.size
      pick(tab, tab.texts(css(".offer:enabled strong")).last() else "")
    }

    tab.click(css(".actions .primary"))
  }

  expect barred > 10 and tab.texts(css(".chapter h3")) == names
}

test "one press saves one draw, and the page shows that newborn" {
  tab = resume([:seal(by_lot)])
  tab.click("Draw the lot")
  saved = json.decode<Record>(tab.stored(:unsent, "turtle") else "")
  [:seal(_), :draw(who)] = saved.moves else panic("the laws and one draw are saved")
  expect tab.texts(css("h2")) == ["You are {births.founders(seed)[who].name()}"]
}

// The sixteen options, by the words on their buttons.
const named_options: List<(Text, Choice)> = [
  ("Become a barnacle scraper", :trade(:scraper)),
  ("Become a pearl diver", :trade(:diver)),
  ("Become a shellwright", :trade(:wright)),
  ("Become a tide-reader", :trade(:reader)),
  ("Live on the Rim", :home(:rim)),
  ("Live on the Lanes", :home(:lanes)),
  ("Live on the Terraces", :home(:terraces)),
  ("Live on the Crown", :home(:crown)),
  ("Work double tides", :pursuit(:toil)),
  ("Keep an open table", :pursuit(:feast)),
  ("Build a boat", :pursuit(:boat)),
  ("Voyage to the horizon", :pursuit(:voyage)),
  ("Stay at home", :plan(:stay)),
  ("Climb to the high shell", :plan(:climb)),
  ("Ride it out by boat", :plan(:sail)),
  ("Row with the rescuers", :plan(:row)),
]

test "a press on any option makes the choice that it names, and no other move" {
  set_time_limit(180s)
  expect named_options.map(option => option.1) == Stage.all.flat_map(stage => stage.choices())

  // Pia can afford everything, so a stray choice wouldn't be hidden by being barred.
  rich_life: List<Move> = [
    :seal(by_wealth),
    :draw(0),
    :choose(:trade(:reader)),
    :choose(:home(:rim)),
    :choose(:pursuit(:boat)),
  ]

  for (title, choice) in named_options {
    earlier = rich_life[..2 + Int(choice.stage())]
    tab = resume(copy earlier)
    tab.set_reduced_motion(false)
    pick(tab, title)

    // This outlasts the dive, in case a move is made once that's over.
    wait(4s)
    expect saved_in(tab) == record_of(earlier + [Move.choose(choice)])
    tab.close()
  }
}

test "a second tab can't draw the lot again" {
  first = resume([:seal(by_lot)])
  second = open_tab("/")
  second.set_frame_rate(2)

  // The first tab draws, and the second hasn't heard by the time that it tries.
  drawn = json.encode(record_of([:seal(by_lot), :draw(20)]))
  second.store(:unsent, "turtle", drawn, is_heard: false)
  second.click("Draw the lot")
  wait(3s)
  expect first.stored(:unsent, "turtle") == drawn
  expect second.texts(css("h2")) == ["You are Vesna Winkle"]
}

test "a saved game that was edited can't take a barred option or change sealed laws" {
  tab = resume([:seal(by_wealth), :draw(20), :seal(by_lot), :choose(:trade(:reader))])
  expect tab.texts(css("#question")) == ["At 16. What work will you do?"]
  expect tab.texts(css(".law-tags li")) == ["Guild Fees", "Open Market", "Paid Places"]
}

test "a saved game that can't be read gives way to a new one" {
  tab = resume([])
  tab.store(:unsent, "turtle", `{"seed": 7, "moves": [{"draw": 99}]}`)
  tab.reload()
  seal_laws_of_birth(tab)
  expect tab.texts(css("h2")) == ["The laws are sealed"]
}

test "the game goes on when the browser has no room to save it" {
  tab = resume([:seal(by_lot), :draw(20)])
  tab.set_storage_full(true)
  pick(tab, "Become a barnacle scraper")
  pick(tab, "Live on the Rim")
  expect tab.texts(css("#question")) == ["At 40. How will you spend your best years?"]
}

test "starting over while the lot is falling leaves nothing behind" {
  tab = resume([:seal(by_lot)])
  tab.set_reduced_motion(false)
  tab.click("Draw the lot")
  tab.click("Start over")
  tab.click("Forget them")
  wait(3s)
  expect tab.texts(css("h2")) == ["Write the laws"] and tab.is_disabled("Seal the laws")
}

test "random clicks and reloads break nothing" {
  set_time_limit(180s)
  tab = resume([:seal(by_wealth), :draw(9)])
  tab.run_random_steps(60)
  expect tab.count(css("h1")) == 1
}

test "a yes to forgetting one city doesn't forget the next, which another tab has founded" {
  first = resume([:seal(by_lot)])
  first.click("Start over")

  second = open_another_tab()
  second.click("Start over")
  second.click("Forget them")
  seal_laws_of_birth(second)

  first.click("Forget them")
  wait(1s)
  expect second.texts(css("h2")) == ["The laws are sealed"]
}

test "laws that were picked for one generation aren't sealed for the next" {
  tab = resume([])
  for law in ["Guild Fees", "Open Market", "Paid Places"] { tab.click(law) }
  save_unheard(tab, record_of(moves_to(:ballot, generation: 2)))
  tab.click("Seal the laws")
  expect tab.texts(css("h2")) == ["Amend the laws"]
}

// Has another tab save a game, without this one hearing of it.
fn save_unheard(tab: BrowserTab, elsewhere: Record) {
  tab.store(:unsent, "turtle", json.encode(elsewhere), is_heard: false)
}

fn saved_in(tab: BrowserTab) -> Record? {
  json.try_decode<Record>(try tab.stored(:unsent, "turtle"))
}

test "on every screen, a press changes only the game that was shown" {
  set_time_limit(180s)
  for screen in ScreenName.all {
    // The first ballot has no laws to seal until they're ticked.
    generation = if screen == :ballot { 2 } else { 1 }
    seen = moves_to(screen, generation: generation)

    // Each of these is at the same step of a life, so it would accept the move.
    next_generation = record_of(moves_to(screen, generation: generation + 1))
    other_city = record_of(seen, city: seed + 1)
    for elsewhere in [next_generation, other_city] {
      tab = resume(seen)
      save_unheard(tab, elsewhere)
      tab.click(css(".actions .primary, .offers li:first-child .offer"))
      expect saved_in(tab) == elsewhere
      tab.close()
    }
  }
}

test "a tick never lands on a ballot that wasn't shown" {
  tab = resume([])
  ahead = record_of(moves_to(:ballot, generation: 2))
  save_unheard(tab, ahead)
  tab.click("Guild Fees")
  expect saved_in(tab) == ahead and tab.is_checked("Bloodlines")
}

test "on every screen, a yes forgets the city that was asked about, and no other" {
  set_time_limit(180s)
  for seen in [
    moves_to(:sealed),
    moves_to(:first_choice),
    moves_to(:reckoning),
    moves_to(:ballot, generation: 2),
    whole_game(),
  ] {
    for (city, title) in [(seed, "Write the laws"), (seed + 1, "The laws are sealed")] {
      tab = resume(seen)
      tab.click("Start over")
      elsewhere = record_of([:seal(by_lot)], city: city)
      save_unheard(tab, elsewhere)
      tab.click("Forget them")
      expect (saved_in(tab) == elsewhere) == (city != seed)
      expect tab.texts(css("h2")) == [title]
      tab.close()
    }
  }
}

test "Undo never takes back a move that wasn't shown, least of all a draw or a dive" {
  set_time_limit(180s)
  for seen in [
    moves_to(:sealed),
    moves_to(:second_choice),
    moves_to(:last_choice),
    moves_to(:ballot, generation: 2),
  ] {
    ahead = record_of(copy whole_game()[..seen.size + 1])
    other_city = record_of(seen, city: seed + 1)
    for elsewhere in [ahead, other_city] {
      tab = resume(seen)
      save_unheard(tab, elsewhere)
      tab.click("Undo")
      expect saved_in(tab) == elsewhere
      tab.close()
    }
  }
}

test "while the lot is falling here, a choice that another tab has made can't be undone unseen" {
  tab = resume([:seal(by_lot)])
  tab.set_reduced_motion(false)
  tab.click("Draw the lot")
  drawn = saved_in(tab) else panic("the draw is saved")
  chosen = record_of(drawn.moves + [Move.choose(:trade(:scraper))])
  tab.store(:unsent, "turtle", json.encode(chosen))
  wait(1s)
  expect tab.is_visible("The lot is falling…") and not tab.is_visible("Undo")
  wait(2s)
  expect tab.is_visible("Choice 2 of 4") and tab.is_visible("Undo")
}

test "two tabs take turns to undo, and each shows what the other has done" {
  tabs = [resume(moves_to(:last_choice)), open_tab("/")]
  tabs[1].set_frame_rate(2)
  for turn in 0..3 {
    tabs[turn % 2].click("Undo")
    wait(1s)
    expect tabs.all(tab => tab.is_visible("Choice {3 - turn} of 4"))
  }
}
