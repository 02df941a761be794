// Helpers for the page tests.
import json { Json }
import test_tabs { BrowserTab, css, open_blank_tab, open_tab, wait }

import ./rules/game { Game, Move, Record }
import ./rules/instinct
import ./rules/laws { Law, Laws }

pub const by_lot = Laws { work: :purse, housing: :rooms, shell: :urn }
pub const by_wealth = Laws { work: :fees, housing: :market, shell: :tickets }
pub const by_birth = Laws { work: :bloodlines, housing: :hearths, shell: :guilds }

// The same people are born in every test.
pub const seed = 7

// Newborn 20 of the Founding scrapes and toils on the Rim, and stays at home.
pub fn vesnas_life(laws: Laws) -> List<Move> {
  [
    :seal(laws),
    :draw(20),
    :choose(:trade(:scraper)),
    :choose(:home(:rim)),
    :choose(:pursuit(:toil)),
    :choose(:plan(:stay)),
  ]
}

// Vesna's life, and then a shellwright's in the Fat Years.
pub fn two_lives() -> List<Move> {
  vesnas_life(by_birth) + [
    Move.go_on,
    :seal(by_lot),
    :draw(0),
    :choose(:trade(:wright)),
    :choose(:home(:rim)),
    :choose(:pursuit(:feast)),
    :choose(:plan(:stay)),
  ]
}

data HandWritten { seed: Int, moves: List<Move>, amendments: List<Law> }
HandWritten is Json

// Any moves at all, read as from a save that was written by hand.
pub fn record_of(moves: List<Move>, city: Int = seed, amendments: List<Law> = []) -> Record {
  text = json.encode(HandWritten { seed: city, moves, amendments })
  json.try_decode<Record>(text) else panic("it has a record's fields")
}

// Opens a game in which these moves have been made, with no animation to wait for.
pub fn resume(moves: List<Move>) -> BrowserTab {
  tab = open_blank_tab()
  tab.set_reduced_motion(true)
  tab.set_frame_rate(4)
  tab.visit("/")
  tab.store(:unsent, "turtle", json.encode(record_of(moves)))
  tab.reload()
  tab
}

// The same on a phone, which has touch, and has motion on.
pub fn resume_on_phone(moves: List<Move>, width: Int, height: Int) -> BrowserTab {
  tab = open_blank_tab()
  tab.add_touch_screen()
  tab.resize(width, height)
  tab.set_frame_rate(2)
  tab.visit("/")
  tab.store(:unsent, "turtle", json.encode(record_of(moves)))
  tab.reload()
  tab
}

// Opens whatever game is saved, in one more tab.
pub fn open_another_tab() -> BrowserTab {
  tab = open_tab("/")
  tab.set_reduced_motion(true)
  tab.set_frame_rate(2)
  tab
}

// Each tap comes a second after the last, so that none is taken for half of a double tap.
pub fn tap(tab: BrowserTab, targets: [Str]) {
  for target in targets {
    tab.tap(target)
    wait(1s)
  }
}

pub fn pick(tab: BrowserTab, title: Str) { tab.click(css(".offer strong", text: title)) }

// Ticks these laws, and gives their forecast time to come.
pub fn tick(tab: BrowserTab, titles: [Str]) {
  for title in titles { tab.click(title) }
  wait(1s)
}

// A newborn's face in the forecast, or a part of it.
pub fn face(name: Str, part: Str = "") -> Text { css(".faces [aria-label^='{name},'] {part}") }

pub const laws_of_birth: List<Text> = ["Bloodlines", "Old Hearths", "Guilds Only"]
pub const laws_of_lot = ["Common Purse", "Rooms by Lot", "Places by Lot"]

// Whether these figures are each within a margin of the ticket's.
pub fn are_about(shown: [Text], wanted: [F64], margin: F64 = 0.5) -> Bool {
  numbers = shown.filter_map(text => text.replace("−", "-").replace("%", "").to_float())
  numbers.size == wanted.size
    and List
      .filled_by(numbers.size, at => (numbers[at] - wanted[at]).abs())
      .all(gap => gap <= margin)
}

pub fn whole_game() -> List<Move> {
  led_by_instinct([(by_birth, 20), (by_lot, 0), (by_wealth, 23), (by_lot, 9), (by_birth, 4)])
}

// These lives in turn, each led as its own instinct would lead it.
pub fn led_by_instinct(lives: [(Laws, Int)]) -> List<Move> {
  var (game, moves) = (Game(seed), List<Move>())
  for (laws, you) in lives {
    var move = Move.seal(laws)
    loop {
      expect game.play(move)
      moves.push(move)
      move = match game.phase {
        :sealed(_) => :draw(you)
        :living(life) =>
          instinct.preferred(life.generation).map(choice => Move.choose(choice)) else :go_on
        else => break
      }
    }
  }

  moves
}
