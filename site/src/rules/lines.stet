// The line in which people choose, at each stage of life.
import random

import ./charter
import ./choices { Stage }
import ./city { Household, cohort_size }
import ./laws { Laws, Precedence }
import ./people { Citizen }

pub fn precedence(laws: Laws, stage: Stage) -> Precedence {
  if stage.subject is some(subject) { laws.on(subject).precedence } else { :by_lot }
}

// Everybody, once each, in the order that the stage's law gives. Ties are settled by lot.
pub fn line_up(citizens: [Citizen], laws: Laws, stage: Stage) -> List<Household> {
  require citizens.size == cohort_size
  claim result.size == cohort_size
  claim every who: Household { result.has(who) }
  claim is_in_order(result, citizens, laws, stage)

  var line = List<Household>()
  for who in 0..cohort_size { line.push(who) }
  order = precedence(laws, stage)
  line.sort_by(who => (rank(citizens[who], order), lot(citizens[who], stage)))
  line
}

// Those of lower rank go first.
fn rank(citizen: Citizen, order: Precedence) -> (Int, Int) {
  match order {
    :by_lot => (0, 0)
    :richest_first => (-citizen.pearls, 0)
    :neediest_first => (if citizen.birth.is_frail { 0 } else { 1 }, citizen.street().level)
  }
}

fn lot(citizen: Citizen, stage: Stage) -> (u64, Int) {
  (drawn_number(citizen.birth.lots, stage), citizen.birth.tie_lot)
}

fn drawn_number(lots: Int, stage: Stage) -> u64 {
  var rng = random.stream(lots, Int(stage))
  rng.next()
}

// Nobody stands in the line twice, or behind someone whom they should go before.
pub spec fn is_in_order(line: [Household], citizens: [Citizen], laws: Laws, stage: Stage) -> Bool {
  require citizens.size == cohort_size

  every later in 0..line.size {
    every earlier in 0..later {
      line[earlier] != line[later]
        and not goes_before(citizens[line[later]], citizens[line[earlier]], laws, stage)
    }
  }
}

// What the laws say of the order, written apart from the code that sorts a line.
pub spec fn goes_before(one: Citizen, other: Citizen, laws: Laws, stage: Stage) -> Bool {
  is_sold = match stage {
    :youth => charter.favors_the_rich(laws.work)
    :settling => charter.favors_the_rich(laws.housing)
    :prime => false
    :dive => charter.favors_the_rich(laws.shell)
  }

  if is_sold and one.pearls != other.pearls { return one.pearls > other.pearls }
  if stage == :dive and laws.shell == :need {
    if one.birth.is_frail != other.birth.is_frail { return one.birth.is_frail }
    if one.street() != other.street() { return one.street().level < other.street().level }
  }

  (drawn_number(one.birth.lots, stage), one.birth.tie_lot)
    < (drawn_number(other.birth.lots, stage), other.birth.tie_lot)
}

// The law and the lots settle every pair, which leaves nothing to the founding order.
pub proof fn settles_every_pair(one: Citizen, other: Citizen, laws: Laws, stage: Stage) {
  require one.birth.tie_lot != other.birth.tie_lot
  claim goes_before(one, other, laws, stage) != goes_before(other, one, laws, stage)
}
