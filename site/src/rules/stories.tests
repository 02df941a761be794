// A saved game tells the same story after an update. Players have already read the lives that are
// recorded here. So if one of these tests fails, mend the rules, and leave the record as it is.
import codec
import json
import random
import sha256

import ./game { Game, Record }
import ./outcome { Outcome }
import ./laws

// Each has a save, a blank line, and then the story that it told.
const first: [u8] = embed "stories/first.txt"
const second: [u8] = embed "stories/second.txt"

pub data Told { save: Text, story: List<Text> }

pub fn told_games() -> List<Told> { [read_told(first), read_told(second)] }

fn read_told(file: [u8]) -> Told {
  text = file.utf8_lossy()
  (save, some(story)) = text.cut_text("\n\n") else panic("a blank line follows the save")
  Told { save, story: story.lines().map(line => Text(line)) }
}

// A line for each of the 120 people. It has none of the page's wording, which may change.
fn story_of(save: Str) -> List<Text> {
  json.decode<Record>(save).replay().past.flat_map(life => {
    all = outcome.outcomes(life.generation)
    all.map(ended => life_line(ended, all, is_you: ended.who == life.you))
  })
}

// The name, then what they were born with, what they chose, their fate and their fortune.
fn life_line(ended: Outcome, all: [Outcome], is_you: Bool) -> Text {
  (citizen, birth) = (ended.citizen, ended.citizen.birth)
  name = if is_you { "{birth.name()} (you)" } else { birth.name() }
  body = "{if birth.is_frail { "frail " } else { "" }}{if birth.is_girl { "girl" } else { "boy" }}"
  nature = "{body} #{birth.looks} {birth.gift.name} {birth.wish.name}"
  estate = "{birth.street.name} {birth.family_trade.name} {birth.inheritance}"
  chosen = [citizen.trade?.name, citizen.home?.name, citizen.pursuit?.name, citizen.plan?.name]
  choices = chosen.filter_map(choice => choice).join(" ")
  fate = match ended.fate {
    :lived => "lived"
    :rescued(rower) => "rescued by {all[rower].citizen.birth.name()}"
    :drowned => "drowned"
  }

  "{name} | {nature} {estate} | {choices} | {fate} | {ended.fortune()}"
}

test "a saved game tells the story that it always told" {
  for told in told_games() {
    story = story_of(told.save)
    expect story.size == 120 and told.story.size == 120
    for person, line in story { expect line == told.story[person] }
  }
}

test "those games use every law between them, and none of their moves is skipped" {
  var sealed = List<laws.Laws>()
  for told in told_games() {
    record = json.decode<Record>(told.save)
    var game = Game(record.seed)
    for move in record.moves { expect game.play(move) }
    sealed.append(game.past.map(life => life.generation.laws))
  }

  expect laws.Law.all.all(law => sealed.any(set => set.has(law)))
}

// What a save could name when the record was made. A law or an option that's added stays out of it.
const saved_laws = [
  ["bloodlines", "fees", "exams", "purse"],
  ["hearths", "market", "rooms", "stilts"],
  ["tickets", "guilds", "urn", "need"],
]

const saved_choices = [
  ("trade", ["scraper", "diver", "wright", "reader"]),
  ("home", ["rim", "lanes", "terraces", "crown"]),
  ("pursuit", ["toil", "feast", "boat", "voyage"]),
  ("plan", ["stay", "climb", "sail", "row"]),
]

// Any 64 of these in a row seal every set of laws in every era. No rule has a say in the moves.
fn numbered_save(number: Int) -> Text {
  var rng = random.new(number), moves = List<Text>()
  for era in 0..5 {
    set = (number + era * 27) % 64
    (work, housing, shell) =
      (saved_laws[0][set / 16], saved_laws[1][set / 4 % 4], saved_laws[2][set % 4])
    moves.push("\{'seal':\{'work':'{work}','housing':'{housing}','shell':'{shell}'}}")
    moves.push("\{'draw':{rng.below(24)}}")
    for (stage, options) in saved_choices {
      // A replay skips one of these: the first if it's barred, and otherwise the second.
      for option in [options[rng.below(4)], options[0]] {
        moves.push("\{'choose':\{'{stage}':'{option}'}}")
      }
    }

    moves.push("'go_on'")
  }

  "\{'seed':{rng.below(1_000_000_000)},'moves':[{moves.join(",")}]}".replace("'", "\"")
}

// This finds a change that's too rare to show in two games.
test "games that seal every set of laws in every era tell the stories that they always told" {
  set_time_limit(120s)
  lives = List.filled_by(640, numbered_save).flat_map(save => story_of(save))
  expect lives.size == 640 * 120
  expect codec.hex(sha256.sha256(lives.join("\n")))
    == "e9ad757d9151eece0451f908b60a2dfaac20c5005495e067ac709ba57e01fc2c"
}
