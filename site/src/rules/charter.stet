// The city's figures, written out a second time for the claims to check the game against. None of
// this runs, and it takes no number from the code that it checks. So a figure changes only if it's
// changed both here and there.
import ./choices { Choice }
import ./city { Era, Street, Trade }
import ./laws { Law, Laws }
import ./people { Citizen }

// What things cost.

pub spec fn fee(trade: Trade) -> Int {
  match trade {
    :scraper => 0
    :diver => 1
    :wright => 3
    :reader => 6
  }
}

pub spec fn rent(street: Street) -> Int {
  match street {
    :rim => 0
    :lanes => 2
    :terraces => 5
    :crown => 9
  }
}

pub spec fn ticket() -> Int { 7 }

pub spec fn price(choice: Choice, laws: Laws, citizen: Citizen) -> Int {
  match choice {
    :trade(trade) => if laws.work == :fees { fee(trade) } else { 0 }
    :home(street) => if laws.housing is :market | :stilts { rent(street) } else { 0 }
    :pursuit(:toil) => 0
    :pursuit(:feast) => 3
    :pursuit(:boat) => if citizen.trade == :wright { 3 } else { 6 }
    :pursuit(:voyage) => 7
    :plan(:climb) => if laws.shell == :tickets { ticket() } else { 0 }
    :plan(:stay | :sail | :row) => 0
  }
}

// How many can have them. None means that there's no limit.

pub spec fn seats(law: Law, trade: Trade) -> Int? {
  match (law, trade) {
    (:bloodlines, _) | (_, :scraper) => none
    (:fees, :diver) => 8
    (:fees, :wright) => 6
    (:fees, :reader) => 4
    (_, :diver) => 6
    (_, :wright) => 4
    (_, :reader) => 2
  }
}

pub spec fn homes(law: Law, street: Street) -> Int? {
  match (law, street) {
    (:hearths, _) | (_, :rim) => none
    (:market, :lanes) => 9
    (:market, :terraces) => 7
    (:market, :crown) => 5
    (_, :lanes) => 7
    (_, :terraces) => 5
    (_, :crown) => 3
  }
}

pub spec fn high_places(law: Law, era: Era) -> Int {
  usual = match era {
    :founding => 6
    :plenty => 2
    :cough | :dearth => 5
    :deep => 8
  }

  usual + match law {
    :tickets => 2
    :guilds => 1
    :need => -1
    else => 0
  }
}

pub spec fn places(choice: Choice, laws: Laws, era: Era) -> Int? {
  match choice {
    :trade(trade) => seats(laws.work, trade)
    :home(street) => homes(laws.housing, street)
    :plan(:climb) => high_places(laws.shell, era)
    :pursuit(_) | :plan(:stay | :sail | :row) => none
  }
}

// Where the water reaches.

pub spec fn is_flooded(street: Street, era: Era) -> Bool {
  match street {
    :rim => true
    :lanes => era != :plenty
    :terraces => era == :deep
    :crown => false
  }
}
