import json
import test_tabs { BrowserTab, css, wait }

import ../playing { moves_to, resume, whole_game }
import ../rules/game { Move, Record }
import ../rules/stories { told_games }

with test_tabs

fn numbers(tab: BrowserTab, selector: Str) -> List<Int> {
  tab.texts(css(selector)).filter_map(text => text.to_int())
}

test "the book sets five biographies beside all 120 portraits, and its totals add up" {
  tab = resume(whole_game())
  families = tab.texts(css(".chapter h3")).map(name => Text(name.cut(' ').1 else ""))
  expect families == ["Winkle", "Highwater", "Skerry", "Limpet", "Marlin"]
  expect tab.texts(css(".chapter .law-tags li:first-child"))
    == ["Bloodlines", "Common Purse", "Guild Fees", "Common Purse", "Bloodlines"]

  (yours, everyone) = (numbers(tab, ".total dd"), numbers(tab, ".gallery b"))
  expect everyone.size == 120 and numbers(tab, ".gallery .you b") == yours
  expect tab.texts(css(".preface dd")) == [
    (F64(yours.sum()) / 5.0).to_fixed(1),
    (F64(everyone.sum()) / 120.0).to_fixed(1),
    "{tab.count(css(".gallery .you.drowned"))} of 5",
    "{tab.count(css(".gallery .drowned"))} of 120",
  ]
}

// The page runs the rules as JavaScript, which their own tests don't.
test "the book of a saved game shows the names, fates and fortunes that it always did" {
  set_time_limit(120s)
  for told in told_games() {
    tab = resume([])
    tab.store(:unsent, "turtle", told.save)
    tab.reload()
    for person, line in told.story {
      [name, _, _, fate, fortune] = line.split_text(" | ").list() else panic("it has five parts")
      ending = if fate == "drowned" { ", drowned" } else { "" }
      chapter = ".chapter:nth-of-type({person / 24 + 1})"
      expect tab.count(css("{chapter} [aria-label='{name}, fortune {fortune}{ending}']")) == 1
    }

    tab.close()
  }
}

test "the register can find one person among them all" {
  tab = resume(whole_game())
  tab.click(css("summary"))
  tab.type(css(".register input[type=search]"), "Vesna Winkle")
  wait(1s)
  expect tab.texts(css(".register tbody tr:first-child td"))
    == ["Vesna Winkle (you)", "1", "the Rim", "0", "barnacle scraper", "the Rim", "drowned", "1"]
}

test "a new city is founded only after a yes" {
  set_time_limit(120s)
  tab = resume(whole_game())
  tab.click("Found a new city")
  tab.press("escape")
  expect tab.count(css(".chapter")) == 5
  tab.click("Found a new city")
  tab.click("Forget them")
  expect tab.texts(css("h2")) == ["Write the laws"] and tab.count(css(":checked")) == 0
  tab.reload()
  expect tab.texts(css("h2")) == ["Write the laws"]
}

// Whether any fortune is drawn over its owner's name.
fn hides_a_name(tab: BrowserTab, people: Str) -> Bool {
  names = tab.bounding_boxes(css("{people} span"))
  for who, fortune in tab.bounding_boxes(css("{people} b")) {
    if fortune.y + fortune.height > names[who].y + 1.0 { return true }
  }

  false
}

test "on paper, the fortune of someone who drowned doesn't cover their name" {
  tab = resume(whole_game())
  tab.resize(720, 1000)
  tab.set_printing(true)
  expect tab.count(css(".gallery .drowned")) == 9 and not hides_a_name(tab, ".gallery .drowned")
}

test "on paper, Anselm and Tamsin have their whole names, and fortunes that are clear of them" {
  set_time_limit(120s)
  tab = resume(whole_game())
  tab.resize(720, 1000)
  tab.set_printing(true)
  expect tab.texts(css(".preface dd")) == ["10.8", "16.0", "2 of 5", "9 of 120"]
  for (name, fortune) in [("Anselm", "23"), ("Tamsin", "12")] {
    face = ".chapter:nth-of-type(1) [aria-label^='{name} ']"
    expect tab.texts(css("{face} :is(b, span)")) == [fortune, name]
    expect not tab.overflows_horizontally(css("{face} span"))
    expect not tab.bounding_box(css("{face} b")).overlaps(tab.bounding_box(css("{face} canvas")))
  }
}

test "at any width, each of the 120 fortunes stays on its portrait" {
  set_time_limit(120s)
  tab = resume(whole_game())
  for width in [280, 320, 390, 481, 720, 833, 1280] {
    tab.resize(width, 800)
    portraits = tab.bounding_boxes(css(".gallery .portrait"))
    expect portraits.size == 120
    for who, fortune in tab.bounding_boxes(css(".gallery b")) {
      portrait = portraits[who]
      expect portrait.y <= fortune.y
      expect fortune.y + fortune.height <= portrait.y + portrait.height + 1.0
    }
  }
}

// The moves of the game in rules/stories/first.txt.
fn recorded_game() -> List<Move> { json.decode<Record>(told_games()[0].save).moves }

test "the book's average of 15.95 is shown as 15.9" {
  tab = resume(
    moves_to(:sealed, generation: 5, game: recorded_game()) + [
      Move.draw(6),
      :choose(:trade(:diver)),
      :choose(:home(:rim)),
      :choose(:pursuit(:feast)),
      :choose(:plan(:climb)),
      :go_on,
    ]
  )

  expect tab.texts(css(".chapter h3"))[4] == "Soren Corrie"
  expect numbers(tab, ".gallery b").sum() == 1914
  expect tab.texts(css(".preface dd")) == ["13.6", "15.9", "1 of 5", "9 of 120"]
}

test "the register sorts by fortune, from the least and then from the most" {
  tab = resume(recorded_game())
  tab.click(css("summary"))
  for first in [["Soren Wrack", "drowned", "1"], ["Pia Highwater", "lived", "28"]] {
    tab.click("Fortune")
    wait(1s)
    [name, .., fate, fortune] = tab.texts(css(".register tbody tr:first-child td")) else {
      panic("there's a row")
    }

    expect [name, fate, fortune] == first
  }
}
