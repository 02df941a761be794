// Whether rescues are fair, in whole cities.
import random

import ./births
import ./choices { Choice }
import ./city { Era, Household }
import ./generation { Cohort, Generation }
import ./instinct
import ./laws { Laws, all_laws }
import ./outcome { Outcome }

// What became of each person, by name, with nothing about their place in any list.
fn endings(laws: Laws, era: Era, born: Cohort) -> Map<Text, Ending> {
  all = outcome.outcomes(instinct.live_out(laws, era, born))
  Map.of(
    all,
    person => (
      person.citizen.birth.name(),
      Ending {
        choices: person.decisions.map(decision => decision.choice),
        has_drowned: person.fate == :drowned,
        saved: person.saved.map(who => born[who].name()),
        fortune: person.fortune(),
        bequest: person.bequest(),
      },
    ),
  )
}

data Ending { choices: List<Choice>, has_drowned: Bool, saved: Text?, fortune: Int, bequest: Int }

// Households are listed as they stood at the founding, so any rule that leans on the order of that
// list favors some families for ever.
test "nobody's life depends on where their household is listed" (seed: Int, laws: Laws, era: Era) {
  born = births.founders(seed)
  var (relisted, rng) = (born, random.new(seed))
  rng.shuffle(edit relisted)
  after = endings(laws, era, relisted)
  for name, ending in endings(laws, era, born) { expect after.get(name) == ending }
}

test "luck is the same under all laws, so no two people swap who is saved and who drowns" (
  seed: Int,
  era: Era,
) {
  born = births.founders(seed)
  var saved_over = Set<(Household, Household)>()
  for laws in all_laws() {
    all = outcome.outcomes(instinct.live_out(laws, era, born))
    for saved in all.filter(person => person.fate is :rescued(_)) {
      for lost in all.filter(person => person.fate == :drowned) {
        expect not saved_over.has((lost.who, saved.who))
        saved_over.add((saved.who, lost.who))
      }
    }
  }
}

// Five generations in each of 2,000 cities, under every set of laws in turn.
fn for_each_dive(visit: fn(Generation, [Outcome])) {
  law_books = all_laws()
  for seed in 0..2000 {
    var elders = List<Outcome>()
    for era in Era.all {
      born = if era == :founding { births.founders(seed) } else { births.heirs(seed, era, elders) }
      generation = instinct.live_out(law_books[(5 * seed + Int(era)) % law_books.size], era, born)
      elders = outcome.outcomes(generation)
      visit(generation, elders)
    }
  }
}

// How often someone won a lot, beside what a fair lot would have given them.
type Winnings { draws: Int = 0, wins: Int = 0, expected: F64 = 0.0, variance: F64 = 0.0 }

fn Winnings.add(edit self, has_won: Bool, prizes: Int, entrants: Int) {
  chance = F64(prizes) / F64(entrants)
  @draws += 1
  if has_won { @wins += 1 }
  @expected += chance
  @variance += chance * (1.0 - chance)
}

// Within four standard deviations, over enough draws for a bias to show.
fn Winnings.is_fair(self) -> Bool {
  @draws > 1000 and (F64(@wins) - @expected).abs() < 4.0 * @variance.sqrt()
}

fn turn_at_the_dive(generation: Generation, person: Outcome) -> Int {
  generation.decisions.find_last_where(decision => decision.who == person.who)
    else panic("everybody has a turn")
}

test "when rowers are too few, everyone in the water is as likely to be saved" {
  set_time_limit(120s)
  var winnings = Map<Text, Winnings>()
  for_each_dive((generation, all) => {
    under = all.filter(person => person.fate != :lived)
    saved = under.count(person => person.fate != :drowned)
    if not 0 < saved < under.size { return }

    for (title, found) in [
      ("highest family", under.min_by(person => person.who)),
      ("lowest family", under.max_by(person => person.who)),
      ("greatest risk", under.max_by(person => person.risk)),
      ("first in line", under.min_by(person => turn_at_the_dive(generation, person))),
      ("highest street", under.max_by(person => person.citizen.street().level)),
      ("most pearls", under.max_by(person => person.citizen.pearls)),
    ] {
      person = found else panic("someone went under")
      winnings.get_or_insert(title, Winnings {}).add(person.fate != :drowned, saved, under.size)
    }
  })

  expect winnings.size == 6
  expect winnings.filter((_, won) => not won.is_fair()) == Map()
}

test "when rowers are to spare, each is as likely to make a rescue" {
  set_time_limit(120s)
  var winnings = Map<Text, Winnings>()
  for_each_dive((generation, all) => {
    under = all.count(person => person.fate != :lived)
    afloat = all.filter(person => person.citizen.plan == :row and person.fate == :lived)
    if not 0 < under < afloat.size { return }

    for (title, found) in [
      ("highest family", afloat.min_by(rower => rower.who)),
      ("lowest family", afloat.max_by(rower => rower.who)),
      ("first in line", afloat.min_by(rower => turn_at_the_dive(generation, rower))),
    ] {
      rower = found else panic("someone stayed afloat")
      winnings.get_or_insert(title, Winnings {}).add(rower.saved is not none, under, afloat.size)
    }
  })

  expect winnings.size == 3
  expect winnings.filter((_, won) => not won.is_fair()) == Map()
}
