import test_tabs { BrowserTab, css, role, wait }

import ../playing { pick, resume, ticked, two_lives }
import ../rules/city { Street }
import ../rules/game { Move }
import ../rules/laws { Laws }
import ../rules/people { Plan }
import ../rules/samples { by_birth }

with test_tabs

// Vesna Winkle scrapes and toils on the Rim, and Guilds Only keeps her off the high shell.
const before_the_dive: List<Move> = [
  :seal(by_birth),
  :draw(20),
  :choose(:trade(:scraper)),
  :choose(:home(:rim)),
  :choose(:pursuit(:toil)),
]

test "a biography tells what was chosen, what was barred and how it ended" {
  tab = resume(before_the_dive)
  pick(tab, "Stay at home")
  expect tab.texts(css("h2")) == ["Vesna Winkle drowned"] and tab.is_focused(css("h2"))
  expect tab.texts(css(".biography p")) == [
    "Vesna Winkle was born on the Rim to a family of barnacle scrapers, with a head for numbers but "
      + "weak lungs, and inherited nothing. She wished to become a tide-reader.",
    "At 16 she became a barnacle scraper, like her parents. The law of Bloodlines kept her from the "
      + "tide-readers’ guild. At 25 she settled on the Rim, where she was born. The law of Old "
      + "Hearths kept her from the Lanes. Her best years went in working double tides.",
    "When the turtle dived, she stayed at home. The law of Guilds Only kept her from the high "
      + "shell. She had a 5 in 6 chance of going under, and the sea took her. "
      + "Her wish never came true, and she left 4 pearls to the next Winkle child.",
  ]
  expect tab.texts(css(".ledger dd")) == ["0", "1", "0", "0", "0", "0", "1"]
}

test "the gallery shows all 24 in order of fortune, and the totals add up from it" {
  tab = resume(before_the_dive + [Move.choose(:plan(:stay))])
  fortunes = tab.texts(css(".gallery b")).filter_map(text => text.to_int())
  expect fortunes.size == 24 and fortunes == fortunes.sorted().reversed()
  expect tab.texts(css(".gallery .you b")) == ["1"]
  drowned = tab.count(css(".gallery .drowned"))
  expect tab.texts(css(".others .figures dd")) == [
    (F64(fortunes.sum()) / 24.0).to_fixed(1),
    (F64(fortunes[18..].sum()) / 6.0).to_fixed(1),
    "{drowned}",
  ]
  expect (tab.attribute(css("#turtle"), "aria-label") else "").ends_with(" {drowned} drowned")
}

test "a portrait has its street's color, and is under water if the sitter drowned" {
  tab = resume(before_the_dive + [Move.choose(:plan(:stay))])
  crown = tab.color_at(css(`.gallery [aria-label^="Nils Nacre"] canvas`), 3.0, 12.0)
  expect (crown.r, crown.g, crown.b) == (0xf7, 0xd6, 0x67)
  vesna = tab.color_at(css(".gallery .you canvas"), 3.0, 30.0)
  expect vesna.b > vesna.r + 50
}

test "a face opens that person's life" {
  tab = resume(before_the_dive + [Move.choose(:plan(:stay))])

  // He's a gifted tide-reader on the Crown with an open table, and has 12 + 17 - 3 pearls.
  tab.click("Nils Nacre, fortune 25")
  expect tab.has_text(role(:dialog), "The water never reached his door.")
  expect tab.has_text(role(:dialog), "left 13 pearls to the next Nacre child")
  expect tab.texts(css("dialog .ledger dd")) == ["3", "4", "2", "4", "8", "4", "25"]
  tab.press("escape")
  expect tab.count(role(:dialog)) == 0
}

test "in a saved game, Bryn Marlin is still a tide-reader whose wish came true" {
  tab = resume(two_lives())
  tab.click("Bryn Marlin, fortune 23")
  expect tab.has_text(role(:dialog), "she became a tide-reader")
  expect tab.has_text(role(:dialog), "Her wish came true")
}

test "the ending is held back while the turtle dives" {
  tab = resume(before_the_dive)
  tab.set_reduced_motion(false)
  pick(tab, "Stay at home")
  expect tab.texts(css("h2")) == ["The turtle dives"]
  expect not (tab.attribute(css("#turtle"), "aria-label") else "").contains("drowned")
  wait(4s)
  expect tab.texts(css("h2")) == ["Vesna Winkle drowned"]
}

test "the old laws stand in the next generation until they're amended" {
  tab = resume(before_the_dive + [Move.choose(:plan(:stay))])
  tab.click("Next generation")
  expect tab.is_visible("Generation 2 of 5 · The Fat Years")
  expect ticked(tab) == ["Bloodlines", "Old Hearths", "Guilds Only"]
  tab.click("Weakest First")
  tab.click("Seal the laws")
  expect tab.texts(css(".charter strong")) == ["Bloodlines.", "Old Hearths.", "Weakest First."]
}

// These four row in each of the dives below, and stay afloat.
const rowers: List<Text> = ["Pia Highwater", "Dessa Corrie", "Cai Weir", "Yara Dulse"]

fn vesna_after_the_dive(laws: Laws, home: Street, plan: Plan) -> BrowserTab {
  resume([
    :seal(laws),
    :draw(20),
    :choose(:trade(:scraper)),
    :choose(:home(home)),
    :choose(:pursuit(:toil)),
    :choose(:plan(plan)),
  ])
}

// What a biography says of the dive, and the fortune that it gives for it.
data DiveAccount { story: Text, fortune: Text }

fn read_dive(tab: BrowserTab, name: Str) -> DiveAccount {
  tab.click(css(".gallery [aria-label^=\"{name}\"]"))
  story = tab.texts(css("dialog .biography p"))[2]
  fortune = tab.texts(css("dialog .ledger dd"))[4]
  tab.press("escape")
  DiveAccount { story, fortune }
}

fn drowned_names(tab: BrowserTab) -> List<Text> { tab.texts(css(".gallery .drowned span")) }

test "four rowers each save a different one of seven, and a reload tells the same story" {
  set_time_limit(120s)
  tab = vesna_after_the_dive(by_birth, :rim, :stay)
  boats = rowers.map(rower => read_dive(tab, rower))
  var rescuers = List<Text>()
  for name in [
    "Hale Oakum", "Soren Wrack", "Zola Brine", "Uma Silt", "Vesna Winkle", "Tamsin Eddy",
    "Greta Shoal",
  ] {
    story = read_dive(tab, name).story
    if boats.find_where(boat => boat.story.contains("with {name} alive")) is some(boat) {
      expect story.contains("went under, and {rowers[boat]} pulled")
      rescuers.push(rowers[boat])
    } else {
      expect story.contains("the sea took")
    }
  }

  expect rescuers.sorted() == rowers.sorted()
  drowned = drowned_names(tab)
  expect drowned.size == 3

  tab.reload()
  expect drowned_names(tab) == drowned
  tab.click("Yours")
  expect tab.texts(css(".comparison dd")) == tab.texts(css(".others .figures dd"))
}

test "with four rowers for two in the water, both are saved and two rowers get the credit" {
  tab = vesna_after_the_dive(Laws { ..by_birth, housing: :rooms }, :terraces, :stay)
  expect drowned_names(tab).is_empty()
  for name in ["Hale Oakum", "Tamsin Eddy"] {
    expect read_dive(tab, name).story.contains("went under, and")
  }

  expect rowers.map(rower => read_dive(tab, rower).fortune).sorted() == ["10", "10", "8", "8"]
}

test "when nobody goes under, no rower gets credit for a rescue" {
  tab = vesna_after_the_dive(Laws { work: :exams, housing: :stilts, shell: :need }, :rim, :climb)
  expect drowned_names(tab).is_empty()
  expect rowers.map(rower => read_dive(tab, rower).fortune) == ["8", "8", "8", "8"]
}
