// How each life turned out, and how much fortune it held.
import ./charter
import ./city { Household, Pearls, cohort_size }
import ./flood { Fate, Risk }
import ./generation { Decision, Generation }
import ./laws { Laws }
import ./people { Citizen }

pub const gift_fortune = 1
pub const roots_fortune = 1
pub const upkeep_fortune = 2
pub const wish_fortune = 4
pub const rescue_fortune = 2
pub const old_age_fortune = 8
pub const pearls_per_fortune = 3
pub const most_from_savings = 4

// No life can have more than this.
pub const most_fortune = 29

// The least fortunate quarter of a generation stand for its worst off.
pub const quarter = cohort_size / 4

pub data Outcome {
  who: Household,
  citizen: Citizen,
  decisions: List<Decision>,
  risk: Risk,
  fate: Fate,
  // The person whom they pulled from the water.
  saved: Household?,
  loss: Pearls,
  savings: Pearls,
  ledger: Ledger,
}

// Where a life's fortune came from.
pub data Ledger { work: Int, home: Int, prime: Int, wish: Int, dive: Int, savings: Int }

pub fn Ledger.total(self) -> Int { @work + @home + @prime + @wish + @dive + @savings }

pub fn Outcome.fortune(self) -> Int { @ledger.total() }

// The next child of the household inherits half of what was left.
pub fn Outcome.bequest(self) -> Pearls { @savings / 2 }

// In the order of the households.
pub fn outcomes(generation: Generation) -> List<Outcome> {
  claim result.map(outcome => outcome.citizen) == generation.citizens
  claim result.map(outcome => outcome.fate)
    == flood.fates(generation.laws, generation.era, generation.citizens)
  claim every ended in result {
    ended.loss == charter.loss(ended.citizen, generation.laws, generation.era)
      and ended.savings == ended.citizen.pearls - ended.loss
  }

  (laws, era) = (generation.laws, generation.era)
  fates = flood.fates(laws, era, generation.citizens)
  var found = List<Outcome>()
  for who, citizen in generation.citizens {
    (fate, loss) = (fates[who], flood.loss(laws, era, citizen))
    risk = flood.risk(laws, era, citizen, citizen.plan else :stay)
    saved: Household? = fates.find(:rescued(who))
    savings = citizen.pearls - loss
    ledger = ledger_of(laws, citizen, fate, saved is not none, savings)
    decisions = generation.decisions.filter(decision => decision.who == who)
    found.push(Outcome { who, citizen, decisions, risk, fate, saved, loss, savings, ledger })
  }

  found
}

fn ledger_of(laws: Laws, citizen: Citizen, fate: Fate, has_saved: Bool, savings: Pearls) -> Ledger {
  claim 0 <= result.total() <= most_fortune

  has_lived = fate != :drowned
  Ledger {
    work: work_fortune(citizen),
    home: home_fortune(laws, citizen),
    prime: prime_fortune(citizen),
    wish: if has_wish(citizen) { wish_fortune } else { 0 },
    dive: if has_lived {
      old_age_fortune + (if has_saved { rescue_fortune } else { 0 })
    } else {
      0
    },
    savings: if has_lived { min(savings / pearls_per_fortune, most_from_savings) } else { 0 },
  }
}

pub fn work_fortune(citizen: Citizen) -> Int {
  (citizen.trade?.esteem else 0) + (if citizen.uses_gift() { gift_fortune } else { 0 })
}

pub fn home_fortune(laws: Laws, citizen: Citizen) -> Int {
  claim result == citizen.street().level + charter.home_bonus(laws.housing, citizen)

  street = citizen.street()
  match laws.housing {
    :hearths if street == citizen.birth.street => street.level + roots_fortune
    :market if street != :rim => street.level + upkeep_fortune
    else => street.level
  }
}

pub fn prime_fortune(citizen: Citizen) -> Int {
  match citizen.pursuit {
    none | some(:toil) => 0
    some(:boat) => 1
    some(:feast) => 2
    some(:voyage) => 3
  }
}

pub fn has_wish(citizen: Citizen) -> Bool {
  match citizen.birth.wish {
    :calling => citizen.uses_gift()
    :view => citizen.home is some(:terraces | :crown)
    :horizon => citizen.pursuit == :voyage
    :company => citizen.pursuit == :feast
    :courage => citizen.plan == :row
  }
}

// The most fortunate come first. Nobody is left out or shown twice.
pub fn ranked(all: [Outcome]) -> List<Outcome> {
  claim is_permutation(result, all)
  claim every i in 1..result.size { result[i - 1].fortune() >= result[i].fortune() }

  all.sorted_by(outcome => -outcome.fortune())
}

// A generation in three numbers. The fortunes are sums, so that they compare exactly.
pub data Tally { fortune: Int, worst_off_fortune: Int, drowned: Int }

pub fn tally(all: [Outcome]) -> Tally {
  require all.size == cohort_size

  fortunes = all.map(outcome => outcome.fortune()).sorted()
  Tally {
    fortune: fortunes.sum(),
    worst_off_fortune: fortunes[..quarter].sum(),
    drowned: all.count(outcome => outcome.fate == :drowned),
  }
}

pub fn Tally.average(self) -> F64 { F64(@fortune) / F64(cohort_size) }

pub fn Tally.worst_off(self) -> F64 { F64(@worst_off_fortune) / F64(quarter) }
