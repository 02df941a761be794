import ./instinct
import ./laws { Laws }

test "the founders are born 3, 5, 7 and 9 to a street, from the top down" (seed: Int) {
  born = founders(seed)
  expect Street.all.map(street => born.count(birth => birth.street == street)) == [9, 7, 5, 3]
  expect Set.of(born.map(birth => birth.given_name)).size == 24
  expect born.count(birth => birth.is_frail) == 4
  expect born.count(birth => birth.roll == 0) == 4
}

test "a child starts where their elder ended, with half of the savings" (seed: Int, laws: Laws) {
  elders = outcome.outcomes(instinct.live_out(laws, :founding, founders(seed)))
  born = heirs(seed, :cough, elders)
  expect born.count(birth => birth.is_frail) == 10
  for who, birth in born {
    elder = elders[who]
    expect birth.family_name == elder.citizen.birth.family_name
    expect birth.street == elder.citizen.home and birth.family_trade == elder.citizen.trade
    expect elder.savings - 2 * birth.inheritance is 0 | 1
  }
}
