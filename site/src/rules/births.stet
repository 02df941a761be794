// Who is born. The founders start out unequal, and each later child starts where the last member of
// their household ended up.
import random { Rng }

import ./city { Era, Household, Pearls, Street, Trade, cohort_size }
import ./generation { Cohort }
import ./names
import ./outcome { Outcome }
import ./people { Gift, Newborn, Wish }

// What a household hands down.
data Estate { street: Street, trade: Trade, pearls: Pearls }

pub fn founders(seed: Int) -> Cohort {
  newborns(seed, :founding, List.filled_by(cohort_size, founding_estate))
}

pub fn heirs(seed: Int, era: Era, elders: [Outcome]) -> Cohort {
  require elders.size == cohort_size

  estates = elders.map(elder => Estate {
    street: elder.citizen.street(),
    trade: elder.citizen.trade else :scraper,
    pearls: elder.bequest(),
  })

  newborns(seed, era, estates)
}

table founding_estate(household: Int) -> Estate {
  0..=1   => Estate { street: :crown, trade: :reader, pearls: 12 }
  2       => Estate { street: :crown, trade: :wright, pearls: 9 }
  3..=5   => Estate { street: :terraces, trade: :wright, pearls: 6 }
  6..=7   => Estate { street: :terraces, trade: :diver, pearls: 4 }
  8..=11  => Estate { street: :lanes, trade: :diver, pearls: 2 }
  12..=14 => Estate { street: :lanes, trade: :scraper, pearls: 1 }
  else    => Estate { street: :rim, trade: :scraper, pearls: 0 }
}

// These lots never tie, so the founding order has no say in who is saved or who chooses first.
pub spec fn has_no_ties(born: [Newborn]) -> Bool {
  born.all_distinct(birth => birth.rescue_lot) and born.all_distinct(birth => birth.tie_lot)
}

fn newborns(seed: Int, era: Era, estates: [Estate]) -> Cohort {
  require estates.size == cohort_size
  claim has_no_ties(result)
  claim every who, birth in result {
    estates[who]
        == Estate { street: birth.street, trade: birth.family_trade, pearls: birth.inheritance }
      and birth.family_name == names.family_names[who]
  }

  var rng = random.stream(seed, Int(era))
  (name_order, frailty_order) = (shuffled(edit rng), shuffled(edit rng))
  (gift_order, wish_order, roll_order) =
    (shuffled(edit rng), shuffled(edit rng), shuffled(edit rng))

  var born = List<Newborn>()
  for who, estate in estates {
    is_girl = rng.chance(0.5)
    name = name_order[who]
    born.push(Newborn {
      given_name: if is_girl { names.girls[name] } else { names.boys[name] },
      family_name: names.family_names[who],
      is_girl,
      looks: rng.below(1_000_000_000),
      street: estate.street,
      family_trade: estate.trade,
      inheritance: estate.pearls,
      gift: Gift.all[gift_order[who] % Gift.all.size],
      wish: Wish.all[wish_order[who] % Wish.all.size],
      is_frail: frailty_order[who] < era.frail_births,
      lots: rng.below(1_000_000_000),
      roll: roll_order[who] % 6,
    })
  }

  // Deal anything new last, since an earlier draw would change who is born in a saved game.
  (rescue_lots, tie_lots) = (shuffled(edit rng), shuffled(edit rng))
  List.filled_by(cohort_size, who => Newborn {
    ..born[who],
    rescue_lot: rescue_lots[who],
    tie_lot: tie_lots[who],
  })
}

// The same newborns, with all their luck dealt again in the way that it is at birth.
pub fn redealt(born: Cohort, edit rng: Rng) -> Cohort {
  claim has_no_ties(result)
  claim every who: Household { result[who].without_luck() == born[who].without_luck() }

  (roll_order, rescue_lots, tie_lots) = (shuffled(edit rng), shuffled(edit rng), shuffled(edit rng))
  var dealt = List<Newborn>()
  for who, birth in born {
    dealt.push(Newborn {
      ..birth,
      lots: rng.below(1_000_000_000),
      tie_lot: tie_lots[who],
      roll: roll_order[who] % 6,
      rescue_lot: rescue_lots[who],
    })
  }

  dealt
}

// Traits are dealt like cards, so every generation has the same mix, and no street has a better one
// except by chance.
fn shuffled(edit rng: Rng) -> List<Int> {
  claim result.size == cohort_size and result.all_distinct(card => card)

  var cards = List.filled_by(cohort_size, card => card)
  rng.shuffle(edit cards)
  cards
}
