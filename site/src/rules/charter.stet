// The city's figures, written out a second time for the claims to check the game against. None of
// this runs, and it takes no number from the code that it checks. So a figure changes only if it's
// changed both here and there.
import ./choices { Choice }
import ./city { Era, Street, Trade }
import ./laws { Law, Laws }
import ./people { Citizen, Newborn }

// What things cost.

pub spec fn fee(trade: Trade) -> Int {
  match trade {
    :scraper => 0
    :diver => 1
    :wright => 3
    :reader => 6
  }
}

pub spec fn rent(street: Street) -> Int {
  match street {
    :rim => 0
    :lanes => 2
    :terraces => 5
    :crown => 9
  }
}

pub spec fn ticket() -> Int { 7 }

pub spec fn price(choice: Choice, laws: Laws, citizen: Citizen) -> Int {
  match choice {
    :trade(trade) => if laws.work == :fees { fee(trade) } else { 0 }
    :home(street) => if laws.housing is :market | :stilts { rent(street) } else { 0 }
    :pursuit(:toil) => 0
    :pursuit(:feast) => 3
    :pursuit(:boat) => if citizen.trade == :wright { 3 } else { 6 }
    :pursuit(:voyage) => 7
    :plan(:climb) => if laws.shell == :tickets { ticket() } else { 0 }
    :plan(:stay | :sail | :row) => 0
  }
}

// How many can have them. None means that there's no limit.

pub spec fn seats(law: Law, trade: Trade) -> Int? {
  match (law, trade) {
    (:bloodlines, _) | (_, :scraper) => none
    (:fees, :diver) => 8
    (:fees, :wright) => 6
    (:fees, :reader) => 4
    (_, :diver) => 6
    (_, :wright) => 4
    (_, :reader) => 2
  }
}

pub spec fn homes(law: Law, street: Street) -> Int? {
  match (law, street) {
    (:hearths, _) | (_, :rim) => none
    (:market, :lanes) => 9
    (:market, :terraces) => 7
    (:market, :crown) => 5
    (_, :lanes) => 7
    (_, :terraces) => 5
    (_, :crown) => 3
  }
}

pub spec fn high_places(law: Law, era: Era) -> Int {
  usual = match era {
    :founding => 6
    :plenty => 2
    :cough | :dearth => 5
    :deep => 8
  }

  usual + match law {
    :tickets => 2
    :guilds => 1
    :need => -1
    else => 0
  }
}

pub spec fn places(choice: Choice, laws: Laws, era: Era) -> Int? {
  match choice {
    :trade(trade) => seats(laws.work, trade)
    :home(street) => homes(laws.housing, street)
    :plan(:climb) => high_places(laws.shell, era)
    :pursuit(_) | :plan(:stay | :sail | :row) => none
  }
}

// Who chooses first.

pub spec fn favors_the_rich(law: Law) -> Bool { law is :fees | :market | :stilts | :tickets }

// What things pay.

pub spec fn family_bonus() -> Int { 2 }

pub spec fn training_bonus() -> Int { 4 }

pub spec fn boom(era: Era) -> Int {
  match era {
    :plenty => 3
    :dearth => -3
    else => 0
  }
}

spec fn wage(trade: Trade, laws: Laws, era: Era, birth: Newborn) -> Int {
  usual = match trade {
    :scraper => 3
    :diver => 7
    :wright => 9
    :reader => 13
  }

  gift = if (birth.gift, trade) is (:water, :diver) | (:hands, :wright) | (:numbers, :reader) {
    2
  } else {
    0
  }

  family = if laws.work == :bloodlines and trade == birth.family_trade { family_bonus() } else { 0 }
  training = if laws.work == :fees { training_bonus() } else { 0 }
  usual + gift + family + (if trade == :scraper { 0 } else { boom(era) + training })
}

// What goes straight into the chooser's pocket. The Common Purse leaves a third, rounded down.
pub spec fn pay(choice: Choice, laws: Laws, era: Era, birth: Newborn) -> Int {
  match choice {
    :trade(trade) if laws.work == :purse => wage(trade, laws, era, birth) / 3
    :trade(trade) => wage(trade, laws, era, birth)
    :pursuit(:toil) => 4
    else => 0
  }
}

pub spec fn gain(choice: Choice, laws: Laws, era: Era, citizen: Citizen) -> Int {
  pay(choice, laws, era, citizen.birth) - price(choice, laws, citizen)
}

pub spec fn paid_in(citizen: Citizen, laws: Laws, era: Era) -> Int {
  trade = citizen.trade else return 0
  wage(trade, laws, era, citizen.birth) - pay(:trade(trade), laws, era, citizen.birth)
}

// Each of the 24 gets the same share of nine tenths of what was paid in, rounded down.
pub spec fn purse_share(citizens: [Citizen], laws: Laws, era: Era) -> Int {
  citizens.sum(citizen => paid_in(citizen, laws, era)) * 9 / 10 / 24
}

// Besides a tenth, the purse may keep this many pearls, which are too few to go round.
pub spec fn odd_pearls() -> Int { 23 }

// What a home adds to a life's fortune, beyond the height of its street.

pub spec fn roots() -> Int { 1 }

pub spec fn upkeep() -> Int { 2 }

pub spec fn home_bonus(law: Law, citizen: Citizen) -> Int {
  match law {
    :hearths if citizen.street() == citizen.birth.street => roots()
    :market if citizen.street() != :rim => upkeep()
    else => 0
  }
}

// Where the water reaches.

// How many sixths the stilts take off a risk.
pub spec fn stilts() -> Int { 2 }

pub spec fn is_flooded(street: Street, era: Era) -> Bool {
  match street {
    :rim => true
    :lanes => era != :plenty
    :terraces => era == :deep
    :crown => false
  }
}

pub spec fn loss(citizen: Citizen, laws: Laws, era: Era) -> Int {
  is_lost = is_flooded(citizen.street(), era) and citizen.plan != :sail and laws.shell != :guilds
  if is_lost { citizen.pearls / 2 } else { 0 }
}

// What's handed down.

// A child starts on their elder's street, in a family of that trade, with half of what the water
// left, rounded down.
pub spec fn is_heir(child: Newborn, elder: Citizen, laws: Laws, era: Era) -> Bool {
  elder.home == child.street
    and elder.trade == child.family_trade
    and child.inheritance == (elder.pearls - loss(elder, laws, era)) / 2
    and child.family_name == elder.birth.family_name
}
