// A life in words. The same telling serves for the player and for everyone else.
import ../rules/bars { Bar }
import ../rules/choices { Choice }
import ../rules/city { Era }
import ../rules/generation { Decision, Offer }
import ../rules/outcome { Outcome }
import ../rules/people { Citizen, Newborn }
import ./options
import ./phrases { capitalized, pearls }

data Pronouns { they: Str, them: Str, their: Str }

table pronouns(is_girl: Bool) -> Pronouns {
  true  => Pronouns { they: "she", them: "her", their: "her" }
  false => Pronouns { they: "he", them: "him", their: "his" }
}

// Follows "You were", or a name and "was".
pub fn origins(birth: Newborn) -> Text {
  means = if birth.inheritance == 0 { "nothing" } else { pearls(birth.inheritance) }
  lungs = if birth.is_frail { " but weak lungs" } else { "" }
  "born on {birth.street.title} to a family of {birth.family_trade.title}s, with "
    + "{birth.gift.title}{lungs}, and inherited {means}."
}

// Follows "You wish", or "She wished".
pub fn wish_of(birth: Newborn) -> Text {
  match birth.wish {
    :calling => "to become a {birth.gift.trade.title}"
    :view => "to live on the Terraces or the Crown"
    :horizon => "to see what lies over the horizon"
    :company => "to keep a table full of friends"
    :courage => "to row with the rescue boats"
  }
}

// Three paragraphs: the birth, the working life and the dive. `all` is the whole generation.
pub fn tell(ended: Outcome, all: [Outcome], era: Era) -> List<Text> {
  birth = ended.citizen.birth
  they = capitalized(pronouns(birth.is_girl).they)
  var (working, diving) = (List<Text>(), List<Text>())
  for decision in ended.decisions {
    edit sentences = if decision.choice is :plan(_) { diving } else { working }
    sentences.push(deed(decision.choice, ended.citizen))
    if regret(decision, ended) is some(Offer { choice, bar: some(bar) }) {
      sentences.push(hindered(choice, bar, birth))
    }
  }

  diving.push(fate(ended, all, era))
  if ended.loss > 0 { diving.push("The flood carried off {pearls(ended.loss)}.") }
  diving.push(legacy(ended))
  [
    "{birth.name()} was {origins(birth)} {they} wished {wish_of(birth)}.",
    working.join(" "),
    diving.join(" "),
  ]
}

fn deed(choice: Choice, citizen: Citizen) -> Text {
  birth = citizen.birth
  Pronouns { they, their, .. } = pronouns(birth.is_girl)
  at = "At {choice.stage().age} {they}"
  years = "{capitalized(their)} best years went"
  dive = "When the turtle dived, {they}"
  match choice {
    :trade(trade) if trade == birth.family_trade =>
      "{at} became a {trade.title}, like {their} parents."
    :trade(trade) => "{at} became a {trade.title}."
    :home(street) if street.level > birth.street.level => "{at} moved up to {street.title}."
    :home(street) if street.level < birth.street.level => "{at} moved down to {street.title}."
    :home(street) => "{at} settled on {street.title}, where {they} was born."
    :pursuit(:toil) => "{years} in working double tides."
    :pursuit(:feast) => "{years} on a long table, where there was always one more chair."
    :pursuit(:boat) => "{years} into a boat, plank by plank."
    :pursuit(:voyage) => "{years} on a voyage, and {they} came home with tales of other turtles."
    :plan(:stay) => "{dive} stayed at home."
    :plan(:climb) => "{dive} climbed to the high shell."
    :plan(:sail) => "{dive} cast off in {their} own boat."
    :plan(:row) => "{dive} rowed out with the rescuers."
  }
}

// The barred option that mattered most: shelter from the flood, their wish, or the next step up.
fn regret(decision: Decision, ended: Outcome) -> Offer? {
  citizen = ended.citizen
  barred = decision.offers.filter(offer => offer.bar is not none)
  if decision.choice == :plan(:stay) and ended.risk > 0 {
    if barred.first_where(offer => offer.choice == :plan(:climb)) is some(offer) { return offer }
  }

  if not outcome.has_wish(citizen) {
    wished = barred.first_where(offer => options.grants_wish(citizen, offer.choice))
    if wished is some(offer) { return offer }
  }

  if decision.choice is :pursuit(_) | :plan(_) { return none }
  chosen = try decision.offers.find_where(offer => offer.choice == decision.choice)
  step_up = try decision.offers.get(chosen + 1)
  if step_up.bar is none { none } else { step_up }
}

fn hindered(choice: Choice, bar: Bar, birth: Newborn) -> Text {
  Pronouns { them, their, .. } = pronouns(birth.is_girl)
  if bar is :law(law, :full(_)) {
    return "Under {law.title}, {goal(choice)} had no room left when {their} turn came."
  }

  "{capitalized(options.cause(bar))} kept {them} from {goal(choice)}."
}

pub fn goal(choice: Choice) -> Text {
  match choice {
    :trade(trade) => "the {trade.title}s’ guild"
    :home(street) => street.title
    :pursuit(:feast) => "keeping an open table"
    :pursuit(:voyage) => "the horizon"
    :plan(:climb) => "the high shell"
    :plan(:row) => "the rescue boats"
    else => "choosing to {options.title(choice).lower_ascii()}"
  }
}

fn fate(ended: Outcome, all: [Outcome], era: Era) -> Text {
  Pronouns { they, them, their } = pronouns(ended.citizen.birth.is_girl)
  odds = "{capitalized(they)} had a {ended.risk} in 6 chance of going under"
  if ended.saved is some(saved) {
    return "{odds}, and came back with {all[saved].citizen.birth.name()} alive in the boat."
  }

  match ended.fate {
    :drowned => "{odds}, and the sea took {them}."
    :rescued(rower) =>
      "{capitalized(they)} went under, and {all[rower].citizen.birth.name()} pulled {them} out."
    :lived if ended.risk > 0 => "{odds}, and lived."
    :lived if era.floods(ended.citizen.street()) =>
      "{capitalized(their)} street flooded, but {they} was safe."
    :lived => "The water never reached {their} door."
  }
}

fn legacy(ended: Outcome) -> Text {
  birth = ended.citizen.birth
  Pronouns { they, their, .. } = pronouns(birth.is_girl)
  wish = if outcome.has_wish(ended.citizen) { "came true" } else { "never came true" }
  left = if ended.bequest() == 0 { "nothing" } else { pearls(ended.bequest()) }
  "{capitalized(their)} wish {wish}, and {they} left {left} to the next {birth.family_name} child."
}
