import ../rules/people { Citizen, Newborn }
import ../rules/samples { by_lot }

// The figures are proved. This pins the words around them, which say what each figure is.
test "each law's fine print, as it reads at the founding" {
  expect Law.all.map(law => fine_print(law, :founding)) == [
    "A guild takes only its own children, however many. A trade learned from the cradle pays 2 "
      + "pearls more.",
    "A seat costs 1, 3 or 6 pearls, and the richest choose first. The fees pay for 18 seats in "
      + "all, and for training that adds 4 to a wage.",
    "The guilds’ 12 seats go by lot, each to someone born with the gift for that trade. Birth and "
      + "money count for nothing.",
    "The guilds’ 12 seats go by lot. Two thirds of every wage is pooled and shared out equally. "
      + "The purse’s keepers take a tenth, and up to 23 more pearls that won’t go round.",
    "Nobody pays rent, but the only move allowed is down to the Rim. Staying among kin adds 1 to "
      + "a life’s fortune.",
    "Rents are 2, 5 or 9 pearls, and the richest choose first. Landlords offer 21 homes above the "
      + "Rim, so well kept that each adds 2 to a life’s fortune.",
    "The 15 homes above the Rim are free, and people choose in an order drawn by lot. The last in "
      + "line get the Rim.",
    "Rents are 2, 5 or 9 pearls for 15 homes, and the richest choose first. The money buys "
      + "stilts, which cut the risk of going under by up to 2 in 6.",
    "A ticket costs 7 pearls, and the richest buy first. The takings widen the high shell to 8 "
      + "places.",
    "The 7 places go by lot to guild members from flooded streets, and never to scrapers. The "
      + "guilds then repair every house, so nobody loses savings.",
    "The 6 places go by lot to people from the flooded streets, whoever they are.",
    "People from the flooded streets go up in order of need: weak lungs first, then the lowest "
      + "street. Stretchers take up room, which leaves 5 places.",
  ]
}

test "the Common Purse keeps back no more than its fine print says" {
  // Each earns 3 pearls and pools 2, so 48 go in, of which a tenth is 5 at most.
  scrapers = List.filled(24, Citizen { birth: Newborn {}, trade: :scraper })
  kept_back = 48 - 24 * wages.common_share(scrapers, by_lot, :founding)

  // The first figure counts the seats.
  besides_a_tenth = read_off(fine_print(:purse, :founding)).figures[1..].sum()
  expect kept_back <= 5 + besides_a_tenth
}
