// The four choices of a life, what each option costs, and how many people can take it.
import json { Json }

import ./charter
import ./city { Era, Pearls, Street, Trade }
import ./laws { Law, Laws, Subject }
import ./people { Citizen, Plan, Pursuit }

pub type Choice = trade(Trade) | home(Street) | pursuit(Pursuit) | plan(Plan)
pub Choice is Json

// `subject` is that of the law which governs the stage. The middle years are left alone.
// `fallback` is the option that nothing bars.
pub table Stage | age: Int | subject: Subject? | next: Stage? | fallback: Choice {
  youth         | 16       | :work             | :settling    | :trade(:scraper)
  settling      | 25       | :housing          | :prime       | :home(:rim)
  prime         | 40       | none              | :dive        | :pursuit(:toil)
  dive          | 55       | :shell            | none         | :plan(:stay)
}

pub const ticket_price = 7

pub fn Stage.choices(self) -> List<Choice> {
  // No option is hidden, which would bar it without a cause.
  claim every choice: Choice { result.has(choice) == (choice.stage() == self) }

  match self {
    :youth => Trade.all.map(trade => Choice.trade(trade))
    :settling => Street.all.map(street => Choice.home(street))
    :prime => Pursuit.all.map(pursuit => Choice.pursuit(pursuit))
    :dive => Plan.all.map(plan => Choice.plan(plan))
  }
}

pub fn Choice.stage(self) -> Stage {
  match self {
    :trade(_) => :youth
    :home(_) => :settling
    :pursuit(_) => :prime
    :plan(_) => :dive
  }
}

pub fn Choice.is_taken_by(self, citizen: Citizen) -> Bool {
  // The limits are counted with this, so it mustn't miss anyone.
  claim result == (@made_by(citizen) == citizen)

  match self {
    :trade(trade) => citizen.trade == trade
    :home(street) => citizen.home == street
    :pursuit(pursuit) => citizen.pursuit == pursuit
    :plan(plan) => citizen.plan == plan
  }
}

// The citizen once they've taken this option, before any pearls change hands.
pub fn Choice.made_by(self, citizen: Citizen) -> Citizen {
  match self {
    :trade(trade) => Citizen { ..citizen, trade }
    :home(home) => Citizen { ..citizen, home }
    :pursuit(pursuit) => Citizen { ..citizen, pursuit }
    :plan(plan) => Citizen { ..citizen, plan }
  }
}

// The law that governs this option, if there is one.
pub fn Choice.law(self, laws: Laws) -> Law? {
  match self {
    :trade(_) => laws.work
    :home(_) => laws.housing
    :plan(:climb) => laws.shell
    else => none
  }
}

pub fn Choice.price(self, laws: Laws, citizen: Citizen) -> Pearls {
  claim result == charter.price(self, laws, citizen)

  match self {
    :trade(trade) if laws.work == :fees => trade.fee
    :home(street) if laws.housing is :market | :stilts => street.rent
    :pursuit(:feast) => 3
    :pursuit(:boat) => if citizen.trade == :wright { 3 } else { 6 }
    :pursuit(:voyage) => 7
    :plan(:climb) if laws.shell == :tickets => ticket_price
    else => 0
  }
}

// How many people can take this option, or none if there's no limit.
pub fn Choice.places(self, laws: Laws, era: Era) -> Int? {
  claim result == charter.places(self, laws, era)

  match self {
    :trade(:scraper) | :home(:rim) => none
    :trade(trade) => guild_seats(trade, laws.work)
    :home(street) => rooms_on(street, laws.housing)
    :plan(:climb) => shell_places(era, laws.shell)
    else => none
  }
}

pub fn guild_seats(trade: Trade, law: Law) -> Int? {
  match law {
    :bloodlines => none
    :fees => trade.seats + 2
    else => trade.seats
  }
}

pub fn rooms_on(street: Street, law: Law) -> Int? {
  match law {
    :hearths => none
    :market => street.rooms + 2
    else => street.rooms
  }
}

pub fn shell_places(era: Era, law: Law) -> Int {
  match law {
    :tickets => era.places + 2
    :guilds => era.places + 1
    :need => era.places - 1
    else => era.places
  }
}
