import ./births
import ./generation { Generation }
import ./instinct
import ./laws { all_laws }
import ./samples { by_birth, by_lot, by_wealth }

const pia = 0
const vesna = 20

// Watches each turn of each rehearsal, and counts each figure in the plainest way.
fn plain_forecast(laws: Laws, era: Era, born: Cohort) -> Forecast {
  var lives = List<Outcome>(), worst_off_fortune = 0
  var openings = List.filled(24, contested.map(choice => Opening { choice }))
  for number in 0..500 {
    dealt = rehearsals.rehearse(Proposal(laws, era, born), number).citizens
    var real = Generation(laws, era, dealt.map(citizen => citizen.birth))
    while real.chooser() is some(who) and instinct.preferred(real) is some(choice) {
      for edit opening in openings[who] {
        if opening.choice.stage() != real.stage { continue }
        if real.is_open(opening.choice) { opening.times += 1 }
        if real.bar(who, opening.choice) is some(bar) { opening.bar = bar }
      }

      expect real.choose(choice)
    }

    all = outcome.outcomes(real)
    worst_off_fortune += all.map(life => life.fortune()).sorted()[..6].sum()
    lives.extend(all)
  }

  everyone = plain_prospects(lives, era)
  Forecast {
    tally: Tally { fortune: everyone.fortune, worst_off_fortune, drowned: everyone.drowned },
    prospects: List.filled_by(24, who => plain_prospects(lives.filter(it => it.who == who), era)),
    openings,
    spread: List.filled_by(30, fortune => Endings {
      lived: lives.count(it => it.fortune() == fortune and it.fate is :lived | :rescued(_)),
      drowned: lives.count(it => it.fortune() == fortune and it.fate is :drowned),
    }),
  }
}

fn plain_prospects(lives: [Outcome], era: Era) -> Prospects {
  Prospects {
    lives: lives.size,
    fortune: lives.sum(life => life.fortune()),
    in_guild: lives.count(life => life.citizen.trade is some(:diver | :wright | :reader)),
    on_dry_street: lives.count(life => life.citizen.home is some(home) and home.level >= era.depth),
    drowned: lives.count(life => life.fate is :drowned),
  }
}

test "a forecast is a plain count of 500 generations, in each era and under each law" {
  set_time_limit(120s)
  drafts = [by_birth, by_lot, by_wealth, Laws { work: :exams, housing: :stilts, shell: :need }]
  var born = births.founders(7)
  for era in Era.all {
    laws = drafts[Int(era) % drafts.size]
    expect Forecast(Proposal(laws, era, born)) == plain_forecast(laws, era, born)
    born = births.heirs(7, era, outcome.outcomes(instinct.live_out(laws, era, born)))
  }
}

fn with_luck_of(birth: Newborn, other: Newborn) -> Newborn {
  Newborn {
    ..birth,
    lots: other.lots,
    tie_lot: other.tie_lot,
    roll: other.roll,
    rescue_lot: other.rescue_lot,
  }
}

test "swapping Vesna's real luck with Pia's changes no draft's forecast" {
  set_time_limit(300s)
  born = births.founders(7)
  var swapped = copy born
  swapped[vesna] = with_luck_of(born[vesna], born[pia])
  swapped[pia] = with_luck_of(born[pia], born[vesna])
  expect swapped != born
  for laws in all_laws() {
    expect Forecast(Proposal(laws, :founding, swapped)) == Forecast(Proposal(laws, :founding, born))
  }
}

test "the prospects of several people are those of all their lives" {
  forecast = Forecast(Proposal(by_birth, :founding, births.founders(7)))

  // Nils is on the Crown with a fortune of 25, and is never in danger.
  nils = Prospects { lives: 500, fortune: 12_500, in_guild: 500, on_dry_street: 500, drowned: 0 }
  expect forecast.among([1]) == nils
  hers = forecast.prospects[vesna]
  expect forecast.among([1, vesna])
    == Prospects { ..nils, lives: 1000, fortune: 12_500 + hers.fortune, drowned: hers.drowned }
}
