import ./people { Newborn }
import ./samples { by_lot, cohort }

fn on_the_rim(plan: Plan = :stay, roll: Int = 0, rescue_lot: Int = 0) -> Citizen {
  Citizen { birth: Newborn { roll, rescue_lot }, home: :rim, plan, pearls: 9 }
}

test "risk rises with the water and weak lungs, and falls for divers and stilts" {
  rim = on_the_rim()
  frail = Citizen { ..rim, birth: Newborn { is_frail: true } }
  expect risk(by_lot, :founding, rim, :stay) == 3
  expect risk(by_lot, :founding, rim, :row) == 4
  expect risk(by_lot, :founding, Citizen { ..rim, home: :lanes }, :stay) == 2
  expect risk(by_lot, :founding, Citizen { ..frail, home: :terraces }, :stay) == 0
  expect risk(by_lot, :founding, Citizen { ..rim, home: :crown }, :row) == 1
  expect risk(by_lot, :plenty, frail, :stay) == 4
  expect risk(by_lot, :deep, frail, :stay) == 5
  expect risk(by_lot, :founding, Citizen { ..rim, trade: :diver }, :stay) == 2
  expect risk(Laws { ..by_lot, housing: :stilts }, :founding, rim, :stay) == 1

  // Without stilts this would be 6 in 6, but for the cap. So here they take off only one.
  expect risk(Laws { ..by_lot, housing: :stilts }, :deep, frail, :stay) == 4
}

test "with no rescuers, a risk of 3 in 6 drowns three of the six rolls" {
  citizens = List.filled_by(24, who => on_the_rim(roll: who % 6))
  expect fates(by_lot, :founding, citizens).count(fate => fate == :drowned) == 12
}

test "a rower saves one person, but only by staying afloat" {
  var citizens = List.filled(24, on_the_rim(plan: :climb))
  citizens[1] = on_the_rim(rescue_lot: 9)
  citizens[2] = on_the_rim(rescue_lot: 2)
  citizens[3] = on_the_rim(plan: :row, roll: 4, rescue_lot: 20)
  citizens[4] = on_the_rim(plan: :row, roll: 3, rescue_lot: 5)
  expect fates(by_lot, :founding, citizens)[..5]
    == [:lived, :drowned, :rescued(3), :lived, :drowned]
}

test "of rowers to spare, the lowest lot makes the rescue, and may save another rower" {
  var citizens = List.filled(24, on_the_rim(plan: :climb))
  citizens[0] = on_the_rim(plan: :row, roll: 3, rescue_lot: 1)
  citizens[1] = on_the_rim(plan: :row, roll: 4, rescue_lot: 9)
  citizens[2] = on_the_rim(plan: :row, roll: 4, rescue_lot: 2)
  citizens[3] = on_the_rim(plan: :row, roll: 4, rescue_lot: 5)
  expect fates(by_lot, :founding, citizens)[..4] == [:rescued(2), :lived, :lived, :lived]
}

test "the water takes half the savings of a flooded house" {
  expect loss(by_lot, :founding, on_the_rim(plan: :climb)) == 4
  expect loss(by_lot, :founding, on_the_rim(plan: :sail)) == 0
  expect loss(by_lot, :founding, Citizen { ..on_the_rim(), home: :terraces }) == 0
  expect loss(Laws { ..by_lot, shell: :guilds }, :founding, on_the_rim()) == 0
}
