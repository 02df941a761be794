// Helpers for the page tests.
import json { Json }
import test_tabs { BrowserTab, css, open_blank_tab, open_tab, role, wait }

import ./rules/game { Game, Move, Record }
import ./rules/instinct
import ./rules/laws { Law, Laws }
import ./rules/samples { by_birth, by_lot, by_wealth }

// The same people are born in every test.
pub const seed = 7

// Newborn 20 of the Founding scrapes and toils on the Rim, and stays at home.
pub fn vesnas_life(laws: Laws) -> List<Move> {
  [
    :seal(laws),
    :draw(20),
    :choose(:trade(:scraper)),
    :choose(:home(:rim)),
    :choose(:pursuit(:toil)),
    :choose(:plan(:stay)),
  ]
}

// Vesna's life, and then a shellwright's in the Fat Years.
pub fn two_lives() -> List<Move> {
  vesnas_life(by_birth) + [
    Move.go_on,
    :seal(by_lot),
    :draw(0),
    :choose(:trade(:wright)),
    :choose(:home(:rim)),
    :choose(:pursuit(:feast)),
    :choose(:plan(:stay)),
  ]
}

data HandWritten { seed: Int, moves: List<Move>, amendments: List<Law> }
HandWritten is Json

// Any moves at all, read as from a save that was written by hand.
pub fn record_of(moves: List<Move>, city: Int = seed, amendments: List<Law> = []) -> Record {
  text = json.encode(HandWritten { seed: city, moves, amendments })
  json.try_decode<Record>(text) else panic("it has a record's fields")
}

// Opens a game in which these moves have been made, with no animation to wait for.
pub fn resume(moves: List<Move>) -> BrowserTab {
  tab = open_blank_tab()
  tab.set_reduced_motion(true)
  tab.set_frame_rate(4)
  tab.visit("/")
  tab.store(:unsent, "turtle", json.encode(record_of(moves)))
  tab.reload()
  tab
}

// The same on a phone, which has touch, and has motion on.
pub fn resume_on_phone(moves: List<Move>, width: Int, height: Int) -> BrowserTab {
  tab = open_blank_tab()
  tab.add_touch_screen()
  tab.resize(width, height)
  tab.set_frame_rate(2)
  tab.visit("/")
  tab.store(:unsent, "turtle", json.encode(record_of(moves)))
  tab.reload()
  tab
}

// Opens whatever game is saved, in one more tab.
pub fn open_another_tab() -> BrowserTab {
  tab = open_tab("/")
  tab.set_reduced_motion(true)
  tab.set_frame_rate(2)
  tab
}

pub type Way = finger | pointer | keyboard

// A second passes afterward, so that the next press isn't taken for half of a double one.
pub fn press(tab: BrowserTab, target: Str, way: Way = :pointer) {
  match way {
    :finger => tab.tap(target)
    :pointer => tab.click(target)
    :keyboard => tab.press_in(target, "enter")
  }

  wait(1s)
}

pub fn tap(tab: BrowserTab, targets: [Str]) {
  for target in targets { press(tab, target, way: :finger) }
}

// One of a life's options, as a target.
pub fn option(title: Str) -> Text { css(".offer strong", text: title) }

pub fn pick(tab: BrowserTab, title: Str) { tab.click(option(title)) }

// Ticks these laws in one go, and gives their forecast time to come.
pub fn tick(tab: BrowserTab, titles: [Str]) {
  for title in titles { tab.click(role(:radio, title)) }
  wait(1s)
}

pub fn seal_laws_of_birth(tab: BrowserTab) {
  for title in laws_of_birth { tab.click(title) }
  press(tab, "Seal the laws")
}

pub fn found_new_city(tab: BrowserTab) {
  tab.click("Start over")
  press(tab, "Forget them")
}

pub fn heading(tab: BrowserTab) -> Text { tab.texts(css("h2"))[0] }

pub fn ticked(tab: BrowserTab) -> List<Text> { tab.texts(css("label:has(:checked) strong")) }

// Whether the warning about saves is up. Its words have to come and go with it.
pub fn warns(tab: BrowserTab) -> Bool {
  is_up = tab.is_visible(css(".unsaved"))
  expect tab.has_text(css("main"), "This game isn’t being saved") == is_up
  is_up
}

// Whether all of this is in a window of this height, and under neither the warning nor the bar.
pub fn is_in_sight(tab: BrowserTab, target: Str, height: Int) -> Bool {
  box = tab.bounding_box(target)
  covers = [css(".unsaved"), css(".actions")].filter(it => it != target and tab.is_visible(it))
  0.0 <= box.y
    and box.y + box.height <= F64(height)
    and not covers.any(cover => tab.bounding_box(cover).overlaps(box))
}

// A newborn's face in the forecast, or a part of it.
pub fn face(name: Str, part: Str = "") -> Text { css(".faces [aria-label^='{name},'] {part}") }

pub const laws_of_birth: List<Text> = ["Bloodlines", "Old Hearths", "Guilds Only"]
pub const laws_of_lot = ["Common Purse", "Rooms by Lot", "Places by Lot"]

// Whether these figures are each within a margin of those that are wanted.
pub fn are_about(shown: [Text], wanted: [F64], margin: F64 = 0.5) -> Bool {
  numbers = shown.filter_map(text => text.replace("−", "-").replace("%", "").to_float())
  numbers.size == wanted.size
    and List
      .filled_by(numbers.size, at => (numbers[at] - wanted[at]).abs())
      .all(gap => gap <= margin)
}

// It ends at the book, and its first life is Vesna's under the laws of birth.
pub fn whole_game() -> List<Move> {
  led_by_instinct([(by_birth, 20), (by_lot, 0), (by_wealth, 23), (by_lot, 9), (by_birth, 4)])
}

// A generation's screens in order. Each is one move on from the last.
pub type ScreenName =
  | ballot
  | sealed
  | first_choice
  | second_choice
  | third_choice
  | last_choice
  | reckoning

// The moves of a game as far as this screen. Generations count from 1, as they do on the page.
pub fn moves_to(
  screen: ScreenName,
  generation: Int = 1,
  game: [Move] = whole_game(),
) -> List<Move> {
  copy game[..(generation - 1) * ScreenName.all.size + Int(screen)]
}

// These lives in turn, each led as its own instinct would lead it.
pub fn led_by_instinct(lives: [(Laws, Int)]) -> List<Move> {
  var (game, moves) = (Game(seed), List<Move>())
  for (laws, you) in lives {
    var move = Move.seal(laws)
    loop {
      if not game.play(move) { panic("instinct makes only moves that are open") }
      moves.push(move)
      move = match game.phase {
        :sealed(_) => :draw(you)
        :living(life) =>
          instinct.preferred(life.generation).map(choice => Move.choose(choice)) else :go_on
        else => break
      }
    }
  }

  moves
}
