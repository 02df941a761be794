// What bars a person from an option. This is the only place where that's decided, and it isn't told
// who the player is.
import ./charter
import ./choices { Choice, Stage }
import ./city { Era, Pearls }
import ./laws { Law, Laws }
import ./people { Citizen, Newborn }

// The part of a law that someone falls foul of.
pub type Clause =
  | other_family
  | ungifted
  | other_street
  | no_guild
  | stays_dry
  | price(Pearls)
  | full(places: Int)

pub type Circumstance = weak_lungs | no_boat | poverty(price: Pearls)

// There's no way to bar an option without naming the cause.
pub type Bar = law(Law, Clause) | circumstance(Circumstance)

// Returns none if the option is open. `taken` is how many people have already taken it.
pub fn find_bar(laws: Laws, era: Era, citizen: Citizen, choice: Choice, taken: Size) -> Bar? {
  // An option is barred only for a true reason, and is open only if there's no such reason.
  claim if result is some(bar) { applies(bar, laws, era, citizen, choice, taken) }
  claim if result is none {
    every bar: Bar { not applies(bar, laws, era, citizen, choice, taken) }
  }

  // Nobody is left with nothing to choose, or let into debt, or let into a place that's full.
  claim if choice == choice.stage().fallback { result is none }
  claim if result is none { charter.price(choice, laws, citizen) <= citizen.pearls }
  claim if result is none and charter.places(choice, laws, era) is some(places) { taken < places }

  if hindrance(citizen, choice) is some(circumstance) { return :circumstance(circumstance) }

  price = choice.price(laws, citizen)
  law = choice.law(laws) else {
    return if price > citizen.pearls { :circumstance(:poverty(price)) } else { none }
  }

  if exclusion(law, era, citizen, choice) is some(clause) { return :law(law, clause) }
  if price > citizen.pearls { return :law(law, :price(price)) }
  if choice.places(laws, era) is some(places) and taken >= places {
    return :law(law, :full(places))
  }

  none
}

// What no law can change.
fn hindrance(citizen: Citizen, choice: Choice) -> Circumstance? {
  match choice {
    :trade(:diver) | :plan(:row) if citizen.birth.is_frail => :weak_lungs
    :plan(:sail) if citizen.pursuit != :boat => :no_boat
    else => none
  }
}

// Whom the law shuts out, however rich they are and however much room there is.
fn exclusion(law: Law, era: Era, citizen: Citizen, choice: Choice) -> Clause? {
  birth = citizen.birth
  match (law, choice) {
    (_, :trade(:scraper) | :home(:rim)) => none
    (:bloodlines, :trade(trade)) if trade != birth.family_trade => :other_family
    (:exams, :trade(trade)) if trade != birth.gift.trade => :ungifted
    (:hearths, :home(street)) if street != birth.street => :other_street
    (:guilds, _) if not citizen.is_in_guild() => :no_guild
    (:guilds | :urn | :need, _) if not era.floods(citizen.street()) => :stays_dry
    else => none
  }
}

// What each bar means, written apart from the code that finds one, and with the charter's figures.
pub spec fn applies(
  bar: Bar,
  laws: Laws,
  era: Era,
  citizen: Citizen,
  choice: Choice,
  taken: Size,
) -> Bool {
  match bar {
    :circumstance(:weak_lungs) => citizen.birth.is_frail and choice is :trade(:diver) | :plan(:row)
    :circumstance(:no_boat) => choice == :plan(:sail) and citizen.pursuit != :boat
    :circumstance(:poverty(price)) => choice is :pursuit(_)
      and price == charter.price(choice, laws, citizen)
      and citizen.pearls < price
    :law(law, clause) => laws.has(law) and governs(law, choice) and match clause {
      :price(price) => price == charter.price(choice, laws, citizen) and citizen.pearls < price
      :full(places) => charter.places(choice, laws, era) == places and taken >= places
      :other_family => law == :bloodlines and choice != :trade(citizen.birth.family_trade)
      :ungifted => law == :exams and choice != :trade(citizen.birth.gift.trade)
      :other_street => law == :hearths and choice != :home(citizen.birth.street)
      :no_guild => law == :guilds and citizen.trade is none | some(:scraper)
      :stays_dry => law is :guilds | :urn | :need and not charter.is_flooded(citizen.street(), era)
    }
  }
}

spec fn governs(law: Law, choice: Choice) -> Bool {
  match law.subject {
    :work => choice is :trade(:diver | :wright | :reader)
    :housing => choice is :home(:lanes | :terraces | :crown)
    :shell => choice == :plan(:climb)
  }
}

// Two people in the same circumstances have the same options, whatever their names, looks, wishes
// and luck.
pub proof fn is_blind(
  laws: Laws,
  era: Era,
  citizen: Citizen,
  other: Newborn,
  choice: Choice,
  taken: Size,
) {
  require other.street == citizen.birth.street and other.family_trade == citizen.birth.family_trade
  require other.gift == citizen.birth.gift and other.is_frail == citizen.birth.is_frail
  claim find_bar(laws, era, Citizen { ..citizen, birth: other }, choice, taken)
    == find_bar(laws, era, citizen, choice, taken)
}
