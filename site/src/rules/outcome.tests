import ./people { Newborn }
import ./samples { by_lot, by_wealth, cohort, finish_stage }

test "a ledger counts each part of a life" {
  birth = Newborn { street: :terraces, gift: :hands, wish: :company }
  citizen = Citizen { birth, trade: :wright, home: :terraces, pursuit: :feast, plan: :row }
  expect ledger_of(Laws { ..by_lot, housing: :hearths }, citizen, :lived, true, 11)
    == Ledger { work: 3, home: 3, prime: 2, wish: 4, dive: 10, savings: 3 }
  expect ledger_of(by_lot, Citizen { ..citizen, pursuit: :voyage }, :rescued(0), false, 99)
    == Ledger { work: 3, home: 2, prime: 3, wish: 0, dive: 8, savings: 4 }
  expect ledger_of(by_lot, citizen, :drowned, false, 99)
    == Ledger { work: 3, home: 2, prime: 2, wish: 4, dive: 0, savings: 0 }
}

test "a tally averages everyone, and the six worst off" {
  // All scrape, toil and stay on the Rim, so each has 7 pearls before the flood and 4 after.
  newborns = cohort((who, birth) => if who >= 20 { birth.roll = 0 })
  var generation = Generation(by_wealth, :founding, newborns)
  for _ in 0..4 { finish_stage(edit generation) }
  all = outcomes(generation)
  expect all[0].savings == 4 and all[0].fortune() == 9 and all[23].fortune() == 0
  expect all.all(outcome => outcome.decisions.size == 4)
  expect tally(all) == Tally { fortune: 180, worst_off_fortune: 18, drowned: 4 }
  expect tally(all).average() == 7.5 and tally(all).worst_off() == 3.0
}
