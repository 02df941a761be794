// A life in words.
import ../rules/people { Newborn }
import ./statutes { pearls }

// Follows "You were" or a name and "was".
pub fn origins(birth: Newborn) -> Text {
  means = if birth.inheritance == 0 { "nothing" } else { pearls(birth.inheritance) }
  lungs = if birth.is_frail { " but weak lungs" } else { "" }
  "born on {birth.street.title} to a family of {birth.family_trade.title}s, with {birth.gift.title}"
    + "{lungs}, and inherited {means}."
}

expect origins(Newborn { street: :lanes, family_trade: :diver, is_frail: true, inheritance: 1 })
  == "born on the Lanes to a family of pearl divers, with a swimmer’s stroke but weak lungs, and "
    + "inherited 1 pearl."
