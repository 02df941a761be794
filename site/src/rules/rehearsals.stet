// A generation that's lived over and over before it begins, each time with other luck.
import random

import ./births
import ./city { Era, Household }
import ./generation { Cohort, Generation }
import ./instinct
import ./laws { Laws }

pub const rehearsal_count = 500

// The deals owe nothing to the city's seed, which would tie them to its real luck. No city is
// founded with this one.
const deals_seed = -1

// Laws, and the newborns who would live under them. Their real luck is left out.
pub type Proposal { pub readonly laws: Laws, pub readonly era: Era, pub readonly newborns: Cohort }

pub fn Proposal.new(laws: Laws, era: Era, newborns: Cohort) -> Proposal {
  claim result.laws == laws and result.era == era
  claim every who: Household { result.newborns[who] == newborns[who].without_luck() }

  Proposal { laws, era, newborns: newborns.map(birth => birth.without_luck()) }
}

// This isn't told the laws, so every draft meets the same deals.
fn deal(newborns: Cohort, number: Int) -> Cohort {
  var rng = random.stream(deals_seed, number)
  births.redealt(newborns, edit rng)
}

// It's a Generation like any other, and so keeps all that's proved of one.
pub fn rehearse(proposal: Proposal, number: Int) -> Generation {
  claim result.laws == proposal.laws and result.era == proposal.era and result.is_over()
  claim births.has_no_ties(result.citizens.map(citizen => citizen.birth))
  claim every who: Household {
    result.citizens[who].birth.without_luck() == proposal.newborns[who].without_luck()
  }

  instinct.live_out(proposal.laws, proposal.era, deal(proposal.newborns, number))
}
