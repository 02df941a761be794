// The dive: who is in danger, who drowns, who is pulled out, and what the water takes.
import ./charter
import ./city { Era, Household, Pearls, cohort_size }
import ./laws { Laws }
import ./people { Citizen, Plan }

pub const stilt_safety = 2

// A chance of going under, in sixths. Whoever goes under may still be rescued.
pub type Risk = Int where 0 <= it <= 5

pub type Fate = lived | rescued(by: Household) | drowned

// The risk to someone who stays in a house on their street.
fn risk_at_home(laws: Laws, era: Era, citizen: Citizen) -> Risk {
  water = era.water_over(citizen.street())
  if water == 0 { return 0 }

  var sixths = water + 1
  if citizen.birth.is_frail { sixths += 2 }
  if citizen.trade == :diver { sixths -= 1 }
  if laws.housing == :stilts { sixths -= stilt_safety }
  sixths.clamp(0, 5)
}

pub fn risk(laws: Laws, era: Era, citizen: Citizen, plan: Plan) -> Risk {
  match plan {
    :stay => risk_at_home(laws, era, citizen)
    :row => min(risk_at_home(laws, era, citizen) + 1, 5)
    :climb | :sail => 0
  }
}

// Stilts never add to a risk, or take off more than their law says. At home they take off all of
// that, unless the risk runs out first, or is so great that it was capped.
pub proof fn stilts_help(laws: Laws, era: Era, citizen: Citizen, plan: Plan) {
  require laws.housing != :stilts

  spec without = risk(laws, era, citizen, plan)
  spec cut = without - risk(Laws { ..laws, housing: :stilts }, era, citizen, plan)
  spec is_capped = era == :deep and citizen.street() == :rim and citizen.birth.is_frail
  claim 0 <= cut <= charter.stilts()
  claim if plan == :stay {
    if is_capped { cut >= 1 } else { cut == min(charter.stilts(), without) }
  }
}

fn goes_under(laws: Laws, era: Era, citizen: Citizen) -> Bool {
  citizen.birth.roll < risk(laws, era, citizen, citizen.plan else :stay)
}

// Each rower who stays afloat pulls one person from the water. Both are taken in the order of their
// rescue lots, until one or the other runs out.
pub fn fates(laws: Laws, era: Era, citizens: [Citizen]) -> List<Fate> {
  require citizens.size == cohort_size
  claim result.size == citizens.size

  // Nobody who was safe comes to harm.
  claim every who, citizen in citizens {
    if citizen.plan is some(:climb | :sail) { result[who] == :lived }
  }

  claim every who, citizen in citizens {
    if citizen.plan == :stay and not era.floods(citizen.street()) { result[who] == :lived }
  }

  // Whoever goes under is saved or drowned, and only a rower who is afloat can save them.
  claim every who, citizen in citizens { (result[who] != :lived) == goes_under(laws, era, citizen) }
  claim every fate in result {
    if fate is :rescued(rower) { citizens[rower].plan == :row and result[rower] == :lived }
  }

  // No rower saves two people, and nobody drowns while a rower who is afloat has saved no one.
  claim every one, fate in result {
    every other in 0..one {
      if fate is :rescued(_) { result[other] != fate }
    }
  }

  claim every who: Household {
    if result.has(:drowned) and citizens[who].plan == :row and result[who] == :lived {
      result.has(:rescued(who))
    }
  }

  // Nobody is passed over for someone with a higher lot, either in the water or at the oars.
  claim every saved: Household, lost: Household {
    if result[saved] is :rescued(_) and result[lost] == :drowned {
      citizens[saved].birth.rescue_lot <= citizens[lost].birth.rescue_lot
    }
  }

  claim every rescuer: Household, idle: Household {
    if result.has(:rescued(rescuer))
        and citizens[idle].plan == :row
        and result[idle] == :lived
        and not result.has(:rescued(idle)) {
      citizens[rescuer].birth.rescue_lot <= citizens[idle].birth.rescue_lot
    }
  }

  under = by_rescue_lot(citizens, citizen => goes_under(laws, era, citizen))
  rowers =
    by_rescue_lot(citizens, citizen => citizen.plan == :row and not goes_under(laws, era, citizen))

  List.filled_by(cohort_size, who => {
    turn = under.find(who) else return Fate.lived
    if rowers.get(turn) is some(rower) { :rescued(rower) } else { :drowned }
  })
}

// Everyone who is in a draw, once each, from the lowest lot up.
fn by_rescue_lot(citizens: [Citizen], is_in_draw: fn(Citizen) -> Bool) -> List<Household> {
  require citizens.size == cohort_size
  claim every who: Household { result.has(who) == is_in_draw(citizens[who]) }
  claim every later in 0..result.size {
    every earlier in 0..later {
      result[earlier] != result[later]
        and citizens[result[earlier]].birth.rescue_lot <= citizens[result[later]].birth.rescue_lot
    }
  }

  var entrants = List<Household>()
  for who, citizen in citizens {
    invariant every other: Household {
      entrants.has(other) == (other < who and is_in_draw(citizens[other]))
    }

    invariant entrants.all_distinct(entrant => entrant)

    if is_in_draw(citizen) { entrants.push(who) }
  }

  entrants.sort_by(who => citizens[who].birth.rescue_lot)
  entrants
}

// A flooded house costs half its owner's savings, unless they sail off with them, or the guilds
// that were sheltered repair it.
pub fn loss(laws: Laws, era: Era, citizen: Citizen) -> Pearls {
  claim result == charter.loss(citizen, laws, era)
  claim result <= citizen.pearls

  is_spared = not era.floods(citizen.street()) or citizen.plan == :sail or laws.shell == :guilds
  if is_spared { 0 } else { citizen.pearls / 2 }
}
