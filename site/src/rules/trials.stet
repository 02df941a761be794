// The same newborns, with the same luck, under every set of laws that could have been sealed. In a
// trial everyone follows their instinct, the player's character included.
import ./flood { Fate }
import ./instinct
import ./laws { Laws, all_laws }
import ./life { Life }
import ./outcome { Tally }

pub data Trial { laws: Laws, tally: Tally, your_fortune: Int, your_fate: Fate }

// The two ways to judge laws from behind the veil.
pub type Measure = average | worst_off

pub fn trial(life: Life, laws: Laws) -> Trial {
  newborns = life.generation.citizens.map(citizen => citizen.birth)
  all = outcome.outcomes(instinct.live_out(laws, life.generation.era, newborns))
  yours = all[life.you]
  Trial { laws, tally: outcome.tally(all), your_fortune: yours.fortune(), your_fate: yours.fate }
}

pub fn all_trials(life: Life) -> List<Trial> { all_laws().map(laws => trial(life, laws)) }

pub fn Trial.score(self, measure: Measure) -> Int {
  match measure {
    :average => @tally.fortune
    :worst_off => @tally.worst_off_fortune
  }
}

fn Trial.scores(self) -> (Int, Int) { (@score(:average), @score(:worst_off)) }

// From the worst on average to the best. Of those that tie on both measures yours is first, and the
// rest keep their order.
pub fn in_order(trials: [Trial], yours: Laws) -> List<Trial> {
  trials.sorted_by(one => (one.scores(), one.laws != yours))
}

// This one, and any that tie with it on both measures and so share its dot on the chart.
pub fn tied_with(trials: [Trial], one: Trial) -> List<Trial> {
  trials.filter(other => other.scores() == one.scores())
}

// Counts from 1, and trials that tie share a rank.
pub fn rank(trials: [Trial], one: Trial, measure: Measure) -> Int {
  claim (result == 1) == every other in trials { other.score(measure) <= one.score(measure) }

  1 + trials.count(other => other.score(measure) > one.score(measure))
}

// A tie goes to whichever is better by the other measure.
pub fn best(trials: [Trial], measure: Measure) -> Trial? {
  claim (result is none) == trials.is_empty()
  claim if result is some(found) {
    every other in trials { other.score(measure) <= found.score(measure) }
  }

  trials.max_by(one => (one.score(measure), one.score(:average) + one.score(:worst_off)))
}
