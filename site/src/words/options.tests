import random

import ../rules/births
import ../rules/city { Era, Household }
import ../rules/laws { Law, Laws }
import ../rules/life { Life }
import ../rules/people { Newborn }
import ../rules/samples { by_lot, cohort, finish_stage }

test "a bar by law gives that law's name" (law: Law) {
  expect cause(:law(law, :full(3))) == "the law of {law.title}"
}

test "each bar is explained from the chooser's own life" {
  citizen = Citizen { birth: Newborn { street: :lanes, gift: :hands }, pearls: 2 }
  expect explanation(:law(:exams, :ungifted), citizen)
    == "You have clever hands, which is a shellwright’s gift."
  expect explanation(:law(:market, :price(5)), citizen) == "It takes 5 pearls, and you have 2."
  expect explanation(:law(:urn, :full(6)), citizen) == "All 6 places went to people ahead of you."
  expect explanation(:law(:need, :full(1)), citizen).starts_with("The only place")
}

test "the rest of the bars are explained too" {
  citizen = Citizen { birth: Newborn {} }
  expect explanation(:law(:guilds, :no_guild), citizen) == "A barnacle scraper has no guild."
  expect explanation(:law(:urn, :stays_dry), citizen)
    == "The places are kept for the flooded, and your street stays dry."
  expect explanation(:circumstance(:no_boat), citizen) == "You didn’t build one."
}

test "the line for the high shell says who goes first" {
  var now = Generation(Laws { ..by_lot, shell: :need }, :founding, cohort())
  for _ in 0..3 { finish_stage(edit now) }
  expect place_in_line(now) == "Under Weakest First, the neediest choose first. You are 1st of 24."
}

test "an option counts the places that are left, and your place in line" {
  var now = Generation(by_lot, :founding, cohort())
  expect now.choose(:trade(:diver)) and now.choose(:trade(:diver))
  expect place_in_line(now)
    == "Under Common Purse, people choose in an order drawn by lot. You are 3rd of 24."
  expect effects(now, now.citizens[now.line[0]], :trade(:diver))
    == ["pays 3 pearls and a share of the purse", "+2 fortune", "4 of 6 left"]
}

test "the water takes half of what's left after the ticket" {
  var now = Generation(samples.by_wealth, :founding, cohort((_, birth) => birth.inheritance = 10))
  for _ in 0..3 { finish_stage(edit now) }
  citizen = now.citizens[now.line[0]]
  expect citizen.pearls == 17
  expect effects(now, citizen, :plan(:climb))
    == ["costs 7 pearls", "safe", "the water takes 5 pearls", "8 of 8 left"]
  expect effects(now, citizen, :plan(:row)) == [
    "4 in 6 chance of going under",
    "the water takes 8 pearls",
    "+2 fortune if you save someone",
  ]
}

// The first number in the effect that has these words, or 0 if none has them.
fn figure(said: [Text], words: Str) -> Int {
  effect = said.first_where(effect => effect.contains(words)) else return 0
  effect.words().list().filter_map(word => word.to_int()).first() else panic("it has a figure")
}

test "a life turns out as each of its options said" (
  seed: Int,
  laws: Laws,
  era: Era,
  you: Household,
) {
  var rng = random.new(seed), life = Life(you, Generation(laws, era, births.founders(seed)))
  var told = List<List<Text>>(), wishes = 0
  for _ in Stage.all {
    (now, citizen) = (copy life.generation, copy life.citizen())
    open = now.offers(you).filter(offer => offer.bar is none)
    choice = rng.choice(open)?.choice else panic("an option is always open")
    said = effects(now, citizen, choice)
    if grants_wish(citizen, choice) { wishes += 1 }
    expect life.choose(choice)

    gained = life.citizen().pearls - citizen.pearls
    share = gained - (figure(said, "pays") - figure(said, "costs"))
    expect share >= 0 and (share > 0) == said.any(effect => effect.contains("a share of the purse"))
    told.push(said)
  }

  ended = outcome.outcomes(life.generation)[you]
  expect told[..3].map(said => figure(said, "fortune"))
    == [ended.ledger.work, ended.ledger.home, ended.ledger.prime]
  expect ended.ledger.wish == 4 * wishes
  expect told[1].has("will flood") == (ended.citizen.street().level < era.depth)
  expect ended.risk == figure(told[3], "chance of going under")
  expect ended.loss == figure(told[3], "the water takes")
  if told[3].has("safe") { expect ended.fate == :lived }
}
