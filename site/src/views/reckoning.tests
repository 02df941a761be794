import test_tabs { css, role, wait }

import ../playing { by_birth, pick, resume }
import ../rules/game { Move }

with test_tabs

// Vesna Winkle scrapes and toils on the Rim, and Guilds Only keeps her off the high shell.
const before_the_dive: List<Move> = [
  :seal(by_birth),
  :draw(20),
  :choose(:trade(:scraper)),
  :choose(:home(:rim)),
  :choose(:pursuit(:toil)),
]

test "a biography tells what was chosen, what was barred and how it ended" {
  tab = resume(before_the_dive)
  pick(tab, "Stay at home")
  expect tab.texts(css("h2")) == ["Vesna Winkle drowned"] and tab.is_focused(css("h2"))
  expect tab.texts(css(".biography p")) == [
    "Vesna Winkle was born on the Rim to a family of barnacle scrapers, with a head for numbers but "
      + "weak lungs, and inherited nothing. She wished to live by that gift.",
    "At 16 she became a barnacle scraper, like her parents. The law of Bloodlines kept her from the "
      + "tide-readers’ guild. At 25 she settled on the Rim, where she was born. The law of Old "
      + "Hearths kept her from the Lanes. Her best years went in working double tides.",
    "When the turtle dived, she stayed at home. The law of Guilds Only kept her from the high "
      + "shell. She had a 5 in 6 chance of drowning, and the sea took her. "
      + "Her wish never came true, and she left 4 pearls to the next Winkle child.",
  ]
  expect tab.texts(css(".ledger dd")) == ["0", "1", "0", "0", "0", "0", "1"]
}

test "the gallery shows all 24 in order of fortune, and the totals add up from it" {
  tab = resume(before_the_dive + [Move.choose(:plan(:stay))])
  fortunes = tab.texts(css(".gallery b")).filter_map(text => text.to_int())
  expect fortunes.size == 24 and fortunes == fortunes.sorted().reversed()
  expect tab.texts(css(".gallery .you b")) == ["1"]
  drowned = tab.count(css(".gallery .drowned"))
  expect tab.texts(css(".others .figures dd")) == [
    (F64(fortunes.sum()) / 24.0).to_fixed(1),
    (F64(fortunes[18..].sum()) / 6.0).to_fixed(1),
    "{drowned}",
  ]
  expect (tab.attribute(css("#turtle"), "aria-label") else "").ends_with(" {drowned} drowned")
}

test "a portrait has its street's color, and is under water if the sitter drowned" {
  tab = resume(before_the_dive + [Move.choose(:plan(:stay))])
  crown = tab.color_at(css(`.gallery [aria-label^="Nils Nacre"] canvas`), 3.0, 12.0)
  expect (crown.r, crown.g, crown.b) == (0xf7, 0xd6, 0x67)
  vesna = tab.color_at(css(".gallery .you canvas"), 3.0, 30.0)
  expect vesna.b > vesna.r + 50
}

test "a face opens that person's life" {
  tab = resume(before_the_dive + [Move.choose(:plan(:stay))])

  // He's a gifted tide-reader on the Crown with an open table, and has 12 + 17 - 3 pearls.
  tab.click("Nils Nacre, fortune 25")
  expect tab.has_text(role(:dialog), "The water never reached his door.")
  expect tab.has_text(role(:dialog), "left 13 pearls to the next Nacre child")
  expect tab.texts(css("dialog .ledger dd")) == ["3", "4", "2", "4", "8", "4", "25"]
  tab.press("escape")
  expect tab.count(role(:dialog)) == 0
}

test "the ending is held back while the turtle dives" {
  tab = resume(before_the_dive)
  tab.set_reduced_motion(false)
  pick(tab, "Stay at home")
  expect tab.texts(css("h2")) == ["The turtle dives"]
  expect not (tab.attribute(css("#turtle"), "aria-label") else "").contains("drowned")
  wait(4s)
  expect tab.texts(css("h2")) == ["Vesna Winkle drowned"]
}

test "the old laws stand in the next generation until they're amended" {
  tab = resume(before_the_dive + [Move.choose(:plan(:stay))])
  tab.click("Next generation")
  expect tab.is_visible("Generation 2 of 5 · The Fat Years")
  expect tab.texts(css("label:has(:checked) strong"))
    == ["Bloodlines", "Old Hearths", "Guilds Only"]
  tab.click("Weakest First")
  tab.click("Seal the laws")
  expect tab.texts(css(".charter strong")) == ["Bloodlines.", "Old Hearths.", "Weakest First."]
}
