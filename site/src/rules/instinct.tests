import ./births
import ./people { Wish }
import ./samples { by_lot, cohort }

test "everybody makes four choices, each of them open when it was made" (
  seed: Int,
  laws: Laws,
  era: Era,
) {
  generation = live_out(laws, era, births.founders(seed))
  expect generation.is_over() and generation.decisions.size == 4 * 24
  for decision in generation.decisions {
    expect decision.offers.any(offer => offer.choice == decision.choice and offer.bar is none)
  }
}

test "nobody stays in a flooding house while there's room on the high shell" (seed: Int, era: Era) {
  generation = live_out(by_lot, era, births.founders(seed))
  for decision in generation.decisions {
    if decision.choice == :plan(:stay) and era.floods(generation.citizens[decision.who].street()) {
      expect decision.offers[1].bar is some(:law(:urn, :full(_)))
    }
  }
}

test "someone rich and dry follows their wish" (wish: Wish) {
  newborns = cohort((who, birth) => if who == 0 {
    birth.inheritance = 50
    birth.wish = wish
  })

  generation = live_out(samples.by_wealth, :founding, newborns)
  expect outcome.has_wish(generation.citizens[0])
}

test "the richest pay the extra rent for the Crown" {
  generation = live_out(samples.by_wealth, :founding, births.founders(7))
  expect generation.citizens[0].home == :crown and generation.citizens[1].home == :crown
}
