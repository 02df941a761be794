// The laws and the eras in words. Every figure here is read from the rules.
import ../rules/charter
import ../rules/choices { Choice, shell_places, ticket_price }
import ../rules/city { Era, Street, Trade, cohort_size }
import ../rules/flood
import ../rules/laws { Law }
import ../rules/outcome
import ../rules/wages
import ./phrases { listed, pearls }

pub table motto(law: Law) -> Str {
  :bloodlines => "Follow your family’s trade."
  :fees       => "Anyone who can pay."
  :exams      => "Anyone with the gift."
  :purse      => "Anyone, but wages are shared."
  :hearths    => "Stay where you were born."
  :market     => "The best streets go for rent."
  :rooms      => "Free rooms, drawn from an urn."
  :stilts     => "Rents raise the low houses."
  :tickets    => "Whoever buys a ticket."
  :guilds     => "Those who can rebuild."
  :urn        => "The flooded, by lot."
  :need       => "The frail, then the lowest."
}

pub fn fine_print(law: Law, era: Era) -> Text {
  places = shell_places(era, law).with_noun("place", "places")
  match law {
    :bloodlines => "A guild takes only its own children, however many. A trade learned from "
      + "the cradle pays {pearls(wages.family_bonus)} more."
    :fees => "A seat costs {guild_fees()} pearls, and the richest choose first. The fees pay for "
      + "{seats(law)} seats in all, and for training that adds {wages.training_bonus} to a wage."
    :exams => "The guilds’ {seats(law)} seats go by lot, each to someone born with the gift for "
      + "that trade. Birth and money count for nothing."
    :purse => "The guilds’ {seats(law)} seats go by lot. Two thirds of every wage is pooled and "
      + "shared out equally. The purse’s keepers take a tenth, and up to {cohort_size - 1} more "
      + "pearls that won’t go round."
    :hearths => "Nobody pays rent, but the only move allowed is down to the Rim. Staying among "
      + "kin adds {outcome.roots_fortune} to a life’s fortune."
    :market => "Rents are {rents()} pearls, and the richest choose first. Landlords offer "
      + "{rooms(law)} homes above the Rim, so well kept that each adds {outcome.upkeep_fortune} "
      + "to a life’s fortune."
    :rooms => "The {rooms(law)} homes above the Rim are free, and people choose in an order drawn "
      + "by lot. The last in line get the Rim."
    :stilts => "Rents are {rents()} pearls for {rooms(law)} homes, and the richest choose first. "
      + "The money buys stilts, which cut the risk of going under by up to "
      + "{flood.stilt_safety} in 6."
    :tickets => "A ticket costs {pearls(ticket_price)}, and the richest buy first. The takings "
      + "widen the high shell to {places}."
    :guilds => "The {places} go by lot to guild members from flooded streets, and never to "
      + "scrapers. The guilds then repair every house, so nobody loses savings."
    :urn => "The {places} go by lot to people from the flooded streets, whoever they are."
    :need => "People from the flooded streets go up in order of need: weak lungs first, then the "
      + "lowest street. Stretchers take up room, which leaves {places}."
  }
}

// The build reads every law's fine print in every era, for the claims below.
data Reading { figures: List<Int>, names_the_richest: Bool }

const readings: List<List<Reading>> =
  Law.all.map(law => Era.all.map(era => read_off(fine_print(law, era))))

fn read_off(words: Str) -> Reading {
  spaced = words.replace(",", " ").replace(".", " ")
  Reading {
    figures: spaced.words().list().filter_map(word => word.to_int()),
    names_the_richest: words.contains("the richest"),
  }
}

// A law's fine print has just the figures that prices, bars and wages are proved to follow. It
// says that the richest go first exactly when the line is proved to put them there.
pub proof fn fine_print_is_true(law: Law, era: Era) {
  spec reading = readings[Int(law)][Int(era)]
  claim reading.figures == promised_figures(law, era)
  claim reading.names_the_richest == charter.favors_the_rich(law)
}

spec fn promised_figures(law: Law, era: Era) -> [Int] {
  (guilds, streets) = ([Trade.diver, :wright, :reader], [Street.lanes, :terraces, :crown])
  all_seats = guilds.sum(trade => charter.seats(law, trade) else 0)
  all_homes = streets.sum(street => charter.homes(law, street) else 0)
  match law {
    :bloodlines => [charter.family_bonus()]
    :fees => guilds.map(charter.fee) + [all_seats, charter.training_bonus()]
    :exams => [all_seats]
    :purse => [all_seats, charter.odd_pearls()]
    :hearths => [charter.roots()]
    :market => streets.map(charter.rent) + [all_homes, charter.upkeep()]
    :rooms => [all_homes]
    :stilts => streets.map(charter.rent) + [all_homes, charter.stilts(), 6]
    :tickets => [charter.ticket(), charter.high_places(law, era)]
    :guilds | :urn | :need => [charter.high_places(law, era)]
  }
}

fn guild_fees() -> Text {
  listed(Trade.all[1..].map(trade => "{trade.fee}"), last: "or")
}

fn rents() -> Text {
  listed(Street.all[1..].map(street => "{street.rent}"), last: "or")
}

fn seats(law: Law) -> Int {
  Trade.all[1..].sum(trade => choices.guild_seats(trade, law) else 0)
}

fn rooms(law: Law) -> Int {
  Street.all[1..].sum(street => choices.rooms_on(street, law) else 0)
}

pub fn omen(era: Era) -> Text {
  times = match era {
    :founding => "The first families have taken the best of the shell."
    :plenty => "The pearl beds are rich, and every guild pays {era.boom} more."
    :cough => "A cough has gone through the city, and many are born with weak lungs."
    :dearth => "The pearl beds have failed, and every guild pays {-era.boom} less."
    :deep => "The turtle is old, and means to go deeper than ever."
  }

  flooded = Street.all.filter(street => era.floods(street)).map(street => Text(street.title))
  "{times} The tide-readers say that this dive will flood {listed(flooded)}."
}

expect omen(:deep).ends_with("will flood the Rim, the Lanes and the Terraces.")
expect omen(:plenty).ends_with("will flood the Rim.")
expect fine_print(:fees, :founding).starts_with("A seat costs 1, 3 or 6 pearls")
expect fine_print(:fees, :founding).contains("18 seats")
expect fine_print(:market, :founding).contains("21 homes")
expect fine_print(:need, :plenty).ends_with("leaves 1 place.")
