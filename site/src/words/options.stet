// A life's options in words: what each one is, what it would bring, and what bars it.
import ../rules/bars { Bar }
import ../rules/charter
import ../rules/choices { Choice, Stage }
import ../rules/city { cohort_size }
import ../rules/flood
import ../rules/generation { Generation }
import ../rules/lines { precedence }
import ../rules/outcome
import ../rules/people { Citizen, Plan }
import ../rules/wages
import ./phrases { ordinal, pearls }

pub table question(stage: Stage) -> Str {
  :youth    => "What work will you do?"
  :settling => "Where will you live?"
  :prime    => "How will you spend your best years?"
  :dive     => "The turtle draws breath. Where will you be?"
}

// Also follows "could not", once it's in lower case.
pub fn title(choice: Choice) -> Text {
  match choice {
    :trade(trade) => "Become a {trade.title}"
    :home(street) => "Live on {street.title}"
    :pursuit(:toil) => "Work double tides"
    :pursuit(:feast) => "Keep an open table"
    :pursuit(:boat) => "Build a boat"
    :pursuit(:voyage) => "Voyage to the horizon"
    :plan(:stay) => "Stay at home"
    :plan(:climb) => "Climb to the high shell"
    :plan(:sail) => "Ride it out by boat"
    :plan(:row) => "Row with the rescuers"
  }
}

// Says where the chooser stands in line, and why. It's none if nothing can run out.
pub fn place_in_line(now: Generation) -> Text? {
  if now.stage.choices().all(choice => choice.places(now.laws, now.era) is none) { return none }

  law = now.laws.on(try now.stage.subject)
  order = match precedence(now.laws, now.stage) {
    :by_lot => "people choose in an order drawn by lot"
    :richest_first => "the richest choose first"
    :neediest_first => "the neediest choose first"
  }

  "Under {law.title}, {order}. You are {ordinal(cohort_size - now.line.size + 1)} of {cohort_size}."
}

// What the option would cost and bring, in a few words each.
pub fn effects(now: Generation, citizen: Citizen, choice: Choice) -> List<Text> {
  // It begins with the price and the pay that choosing it is proved to bring.
  claim result.starts_with(promised_terms(now, citizen, choice))

  var found = terms(now, citizen, choice)
  after = choice.made_by(citizen)
  fortune = match choice {
    :trade(_) => outcome.work_fortune(after)
    :home(_) => outcome.home_fortune(now.laws, after)
    :pursuit(_) => outcome.prime_fortune(after)
    :plan(_) => 0
  }

  if fortune > 0 { found.push("+{fortune} fortune") }
  found.append(perils(now, after, choice))
  if choice.places(now.laws, now.era) is some(places) {
    found.push("{places - now.taken(choice)} of {places} left")
  }

  found
}

fn terms(now: Generation, citizen: Citizen, choice: Choice) -> List<Text> {
  claim result == promised_terms(now, citizen, choice)

  var found = List<Text>()
  price = choice.price(now.laws, citizen)
  if price > 0 { found.push("costs {pearls(price)}") }

  pay = wages.earnings(choice, now.laws, now.era, citizen)
  is_pooled = choice is :trade(_) and now.laws.work == :purse
  if is_pooled {
    found.push("pays {pearls(pay)} and a share of the purse")
  } else if pay > 0 {
    found.push("pays {pearls(pay)}")
  }

  found
}

spec fn promised_terms(now: Generation, citizen: Citizen, choice: Choice) -> [Text] {
  price = charter.price(choice, now.laws, citizen)
  pay = charter.pay(choice, now.laws, now.era, citizen.birth)
  share = if choice is :trade(_) and now.laws.work == :purse {
    " and a share of the purse"
  } else {
    ""
  }

  (if price == 0 { [] } else { ["costs {pearls(price)}"] })
    + (if pay == 0 { [] } else { ["pays {pearls(pay)}{share}"] })
}

fn perils(now: Generation, after: Citizen, choice: Choice) -> List<Text> {
  match choice {
    :home(street) => [if now.era.floods(street) { "will flood" } else { "stays dry" }]
    :pursuit(:boat) => ["a way out of the flood"]
    :plan(plan) => {
      var found: List<Text> = [danger(now, after, plan)]
      loss = flood.loss(now.laws, now.era, Citizen {
        ..after,
        pearls: max(after.pearls - choice.price(now.laws, after), 0),
      })

      if loss > 0 { found.push("the water takes {pearls(loss)}") }
      if plan == :row {
        found.push("+{outcome.rescue_fortune} fortune if you save someone")
      }

      found
    }
    else => []
  }
}

fn danger(now: Generation, citizen: Citizen, plan: Plan) -> Text {
  risk = flood.risk(now.laws, now.era, citizen, plan)
  if risk == 0 { "safe" } else { "{risk} in 6 chance of going under" }
}

// Says what comes of going under. It's none unless an option that's open to the chooser risks it.
pub fn warning(now: Generation) -> Text? {
  citizen = now.citizens[try now.chooser()]
  open = Plan.all.filter(plan => now.is_open(:plan(plan)))
  if open.all(plan => flood.risk(now.laws, now.era, citizen, plan) == 0) { return none }
  "Whoever goes under drowns, unless a rescuer pulls them out."
}

pub fn grants_wish(citizen: Citizen, choice: Choice) -> Bool {
  outcome.has_wish(choice.made_by(citizen)) and not outcome.has_wish(citizen)
}

// The name of the law or the circumstance. It follows "barred by".
pub fn cause(bar: Bar) -> Text {
  claim if bar is :law(law, _) { result.ends_with(law.title) }

  match bar {
    :law(law, _) => "the law of {law.title}"
    :circumstance(:weak_lungs) => "weak lungs"
    :circumstance(:no_boat) => "having no boat"
    :circumstance(:poverty(_)) => "poverty"
  }
}

// Tells the chooser how the bar applies to them.
pub fn explanation(bar: Bar, citizen: Citizen) -> Text {
  birth = citizen.birth
  match bar {
    :law(_, :other_family) => "You come from a family of {birth.family_trade.title}s."
    :law(_, :ungifted) => "You have {birth.gift.title}, which is a {birth.gift.trade.title}’s gift."
    :law(_, :other_street) => "You were born on {birth.street.title}."
    :law(_, :no_guild) => "A barnacle scraper has no guild."
    :law(_, :stays_dry) => "The places are kept for the flooded, and your street stays dry."
    :law(_, :full(1)) => "The only place went to someone ahead of you."
    :law(_, :full(places)) => "All {places} places went to people ahead of you."
    :law(_, :price(price)) | :circumstance(:poverty(price)) =>
      "It takes {pearls(price)}, and you have {citizen.pearls}."
    :circumstance(:weak_lungs) => "You were born without the breath for it."
    :circumstance(:no_boat) => "You didn’t build one."
  }
}
