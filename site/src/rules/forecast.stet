// What a draft is likely to do, added up over all its rehearsals.
import ./bars { Bar, find_bar }
import ./choices { Choice }
import ./city { Era, Household, cohort_size }
import ./generation { Cohort }
import ./laws { Laws }
import ./outcome { Outcome, Tally, most_fortune }
import ./people { Citizen, Newborn }
import ./rehearsals { Proposal, rehearsal_count }

// The options that the laws are about.
pub const contested: List<Choice> = [
  :trade(:diver),
  :trade(:wright),
  :trade(:reader),
  :home(:lanes),
  :home(:terraces),
  :home(:crown),
  :plan(:climb),
]

// Sums over the rehearsed lives of one newborn, or of several.
pub data Prospects {
  lives: Int = 0,
  fortune: Int = 0,
  in_guild: Int = 0,
  on_dry_street: Int = 0,
  drowned: Int = 0,
}

// How often an option was open at someone's turn. `bar` is the last thing that barred it.
pub data Opening { choice: Choice, times: Int = 0, bar: Bar? = none }

// How many lives had a certain fortune.
pub data Endings { lived: Int = 0, drowned: Int = 0 }

pub data Forecast {
  // The sum of every rehearsal's own tally.
  tally: Tally,
  // These two are in the order of the households.
  prospects: List<Prospects>,
  openings: List<List<Opening>>,
  // In the order of the fortunes, from 0.
  spread: List<Endings>,
}

pub fn Forecast.new(proposal: Proposal) -> Forecast {
  var forecast = Forecast {
    tally: Tally { fortune: 0, worst_off_fortune: 0, drowned: 0 },
    prospects: List.filled(cohort_size, Prospects {}),
    openings: List.filled(cohort_size, contested.map(choice => Opening { choice })),
    spread: List.filled(most_fortune + 1, Endings {}),
  }

  for number in 0..rehearsal_count {
    all = outcome.outcomes(rehearsals.rehearse(proposal, number))
    forecast.add_tally(outcome.tally(all))
    for ended in all { forecast.add_life(ended, proposal.era) }
  }

  forecast
}

// Newborns who differ only in their real lots and rolls get the very same forecast.
pub proof fn hides_real_luck(laws: Laws, era: Era, one: Cohort, other: Cohort) {
  require every who: Household {
    other[who] == Newborn {
      ..one[who],
      lots: other[who].lots,
      tie_lot: other[who].tie_lot,
      roll: other[who].roll,
      rescue_lot: other[who].rescue_lot,
    }
  }

  claim Forecast(Proposal(laws, era, one)) == Forecast(Proposal(laws, era, other))
}

// However someone's life goes, the same law or circumstance is all that can bar each contested
// option. So an Opening need keep only one bar.
pub proof fn has_one_cause(
  laws: Laws,
  era: Era,
  choice: Choice,
  one: Citizen,
  other: Citizen,
  taken: (Size, Size),
) {
  require contested.has(choice) and one.birth.without_luck() == other.birth.without_luck()
  claim match (
    find_bar(laws, era, one, choice, taken.0),
    find_bar(laws, era, other, choice, taken.1),
  ) {
    (some(:law(first, _)), some(:law(second, _))) => first == second
    (some(first), some(second)) => first == second
    else => true
  }
}

fn Forecast.add_tally(edit self, tally: Tally) {
  @tally.fortune += tally.fortune
  @tally.worst_off_fortune += tally.worst_off_fortune
  @tally.drowned += tally.drowned
}

fn Forecast.add_life(edit self, ended: Outcome, era: Era) {
  has_drowned = ended.fate == :drowned
  @prospects[ended.who].add(Prospects {
    lives: 1,
    fortune: ended.fortune(),
    in_guild: if ended.citizen.is_in_guild() { 1 } else { 0 },
    on_dry_street: if era.floods(ended.citizen.street()) { 0 } else { 1 },
    drowned: if has_drowned { 1 } else { 0 },
  })

  edit endings = @spread[ended.fortune()]
  if has_drowned { endings.drowned += 1 } else { endings.lived += 1 }

  for decision in ended.decisions {
    for offer in decision.offers {
      position = contested.find(offer.choice) else continue
      edit opening = @openings[ended.who][position]
      if offer.bar is none { opening.times += 1 } else { opening.bar = offer.bar }
    }
  }
}

fn Prospects.add(edit self, more: Prospects) {
  @lives += more.lives
  @fortune += more.fortune
  @in_guild += more.in_guild
  @on_dry_street += more.on_dry_street
  @drowned += more.drowned
}

// The prospects of someone who might be any of these.
pub fn Forecast.among(self, members: [Household]) -> Prospects {
  var together = Prospects {}
  for who in members { together.add(@prospects[who]) }
  together
}
