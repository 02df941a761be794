// How the people who aren't the player choose. They pick from the same offers that the player would
// have in their place.
import ./choices { Choice }
import ./city { Era }
import ./flood
import ./generation { Cohort, Generation }
import ./laws { Laws }
import ./outcome
import ./people { Citizen }
import ./wages

// The open option that appeals most to whoever is at the front of the line.
pub fn preferred(generation: Generation) -> Choice? {
  claim (result is none) == generation.is_over()
  claim if result is some(choice) { generation.is_open(choice) }

  citizen = generation.citizens[try generation.chooser()]
  open = generation.stage.choices().filter(choice => generation.is_open(choice))
  open.max_by(choice => appeal(choice, generation.laws, generation.era, citizen))
}

// How a generation would live if everybody followed their instinct.
pub fn live_out(laws: Laws, era: Era, newborns: Cohort) -> Generation {
  var generation = Generation(laws, era, newborns)
  while preferred(generation) is some(choice) { _ = generation.choose(choice) }
  generation
}

// A point of fortune appeals as much as three pearls do to someone who has few.
fn appeal(choice: Choice, laws: Laws, era: Era, citizen: Citizen) -> Int {
  after = choice.made_by(citizen)
  fortune = outcome.work_fortune(after)
    + outcome.home_fortune(laws, after)
    + outcome.prime_fortune(after)
    + (if outcome.has_wish(after) { outcome.wish_fortune } else { 0 })
  pearls = wages.earnings(choice, laws, era, citizen) - choice.price(laws, citizen)
  3 * fortune + worth(citizen.pearls + pearls) - fear(choice, laws, era, after)
}

// Past the first ten, a pearl matters half as much.
fn worth(pearls: Int) -> Int { min(pearls, 10) + max(pearls - 10, 0) / 2 }

// Danger weighs more as it comes nearer. A boat ends it, and so may a place on the high shell.
fn fear(choice: Choice, laws: Laws, era: Era, citizen: Citizen) -> Int {
  match choice {
    :trade(_) | :pursuit(:boat) => 0
    :home(_) => 2 * flood.risk(laws, era, citizen, :stay)
    :pursuit(_) => 3 * flood.risk(laws, era, citizen, :stay)
    :plan(:sail) => if era.floods(citizen.street()) { -1 } else { 1 }
    :plan(:climb) => 1
    :plan(plan) => 5 * flood.risk(laws, era, citizen, plan)
  }
}
