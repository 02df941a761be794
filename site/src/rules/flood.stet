// The dive: who is in danger, who drowns, who is pulled out, and what the water takes.
import ./city { Era, Household, Pearls, cohort_size }
import ./laws { Laws }
import ./people { Citizen, Plan }

pub const stilt_safety = 2

// A chance of drowning, in sixths.
pub type Risk = Int where 0 <= it <= 5

pub type Fate = lived | rescued(by: Household) | drowned

// The risk to someone who stays in a house on their street.
fn risk_at_home(laws: Laws, era: Era, citizen: Citizen) -> Risk {
  water = era.water_over(citizen.street())
  if water == 0 { return 0 }

  var sixths = water + 1
  if citizen.birth.is_frail { sixths += 2 }
  if citizen.trade == :diver { sixths -= 1 }
  if laws.housing == :stilts { sixths -= stilt_safety }
  sixths.clamp(0, 5)
}

pub fn risk(laws: Laws, era: Era, citizen: Citizen, plan: Plan) -> Risk {
  match plan {
    :stay => risk_at_home(laws, era, citizen)
    :row => min(risk_at_home(laws, era, citizen) + 1, 5)
    :climb | :sail => 0
  }
}

fn goes_under(laws: Laws, era: Era, citizen: Citizen) -> Bool {
  citizen.birth.roll < risk(laws, era, citizen, citizen.plan else :stay)
}

// Each rower who stays afloat pulls one person from the water.
pub fn fates(laws: Laws, era: Era, citizens: [Citizen]) -> List<Fate> {
  require citizens.size == cohort_size
  claim result.size == citizens.size

  // Nobody who was safe comes to harm.
  claim every who, citizen in citizens {
    if citizen.plan is some(:climb | :sail) { result[who] == :lived }
  }

  claim every who, citizen in citizens {
    if citizen.plan == :stay and not era.floods(citizen.street()) { result[who] == :lived }
  }

  var rowers = List<Household>()
  for who, citizen in citizens {
    if citizen.plan == :row and not goes_under(laws, era, citizen) { rowers.push(who) }
  }

  var found = List<Fate>()
  for citizen in citizens {
    if not goes_under(laws, era, citizen) {
      found.push(:lived)
    } else if rowers.pop() is some(rower) {
      found.push(:rescued(rower))
    } else {
      found.push(:drowned)
    }
  }

  found
}

// A flooded house costs half its owner's savings, unless they sail off with them, or the guilds
// that were sheltered repair it.
pub fn loss(laws: Laws, era: Era, citizen: Citizen) -> Pearls {
  claim result <= citizen.pearls

  is_spared = not era.floods(citizen.street()) or citizen.plan == :sail or laws.shell == :guilds
  if is_spared { 0 } else { citizen.pearls / 2 }
}
