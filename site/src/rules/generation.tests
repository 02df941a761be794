import ./births
import ./city { Trade }
import ./samples { by_lot, by_wealth, cohort, finish_stage }

test "the richest choose first where places are sold, and pay for them" {
  var city = Generation(by_wealth, :founding, cohort((who, birth) => birth.inheritance = who))
  expect city.line[..3] == [23, 22, 21]
  expect city.choose(:trade(:reader))
  expect city.citizens[23].pearls == 23 - 6 + 13 + 4
}

test "a guild closes when its last seat is taken" {
  var city = Generation(by_lot, :founding, cohort())
  expect city.choose(:trade(:reader)) and city.choose(:trade(:reader))
  expect not city.choose(:trade(:reader))
  expect city.offers(city.line[0])[3].bar == :law(:purse, :full(2))
}

test "a choice from another stage of life is refused" {
  var city = Generation(by_lot, :founding, cohort())
  expect not city.choose(:home(:rim)) and city.line.size == 24
}

test "the Common Purse pools two thirds of each wage, and shares out nine tenths of that" {
  var city = Generation(by_lot, :plenty, cohort())
  reader = city.line[0]
  for trade in [Trade.reader, :reader, :wright, :wright, :wright, :wright] {
    expect city.choose(:trade(trade))
  }

  finish_stage(edit city)

  // The pool is 2 * 11 + 4 * 8 + 18 * 2 = 90, and 81 of that among 24 is 3 each.
  expect city.citizens[reader].pearls == 5 + 3
  expect city.citizens.count(citizen => citizen.pearls == 1 + 3) == 18
}

test "a gift, a family trade and the era each change a wage" {
  laws = Laws { ..by_lot, work: :bloodlines }
  var city = Generation(laws, :dearth, cohort((_, birth) => birth.family_trade = :diver))
  who = city.line[0]
  expect city.choose(:trade(:diver))
  expect city.citizens[who].pearls == 7 - 3 + 2 + 2
}

test "Weakest First puts the frail at the front, and the higher streets at the back" {
  laws = Laws { ..by_lot, shell: :need }
  var city = Generation(laws, :founding, cohort((who, birth) => birth.is_frail = who == 7))
  finish_stage(edit city)
  climber = city.line[0]
  expect climber != 7 and city.choose(:home(:lanes))
  finish_stage(edit city)
  finish_stage(edit city)
  expect city.line.first() == 7 and city.line.last() == climber
}

test "everyone gets one turn at each stage, in a new order" (laws: Laws, era: Era) {
  var city = Generation(laws, era, cohort())
  var lines = Set<List<Household>>()
  for stage in Stage.all {
    expect city.stage == stage and Set.of(city.line).size == 24
    lines.add(city.line)
    finish_stage(edit city)
  }

  expect lines.size == 4 and city.is_over() and not city.choose(:plan(:stay))
}

// The names in line at each stage, if everyone takes the option that nothing bars.
fn lines_of(laws: Laws, born: Cohort) -> List<List<Text>> {
  var city = Generation(laws, :founding, born), found = List<List<Text>>()
  while not city.is_over() {
    found.push(city.line.map(who => born[who].name()))
    finish_stage(edit city)
  }

  found
}

test "two newborns whose line lots tie don't stand in the founding order" (laws: Laws) {
  // Pell Limpet and Ada Silt tie in this city, as two do in about one generation in 3.6 million.
  born = births.founders(734_909)
  expect born[9].lots == born[19].lots
  expect lines_of(laws, born.reversed()) == lines_of(laws, born)
}

// Each count is 250 on average, and that's five standard deviations either way.
fn is_even(counts: [Int]) -> Bool { counts.all(count => 172 < count < 328) }

test "in a line by lot, every household is as often first and last" {
  has_ties = each(false, true)
  var firsts = List.filled(24, 0), lasts = List.filled(24, 0)
  for seed in 0..6000 {
    var born = births.founders(seed)
    if has_ties {
      for who in 0..24 { born[who].lots = 0 }
    }

    line = Generation(by_lot, :founding, born).line
    firsts[line[0]] += 1
    lasts[line[23]] += 1
  }

  expect is_even(firsts) and is_even(lasts)
}
