import ../rules/laws { Law }
import ../rules/people { Newborn }
import ../rules/samples { by_lot, cohort, finish_stage }

test "a bar by law gives that law's name" (law: Law) {
  expect cause(:law(law, :full(3))) == "the law of {law.title}"
}

test "each bar is explained from the chooser's own life" {
  citizen = Citizen { birth: Newborn { street: :lanes, gift: :hands }, pearls: 2 }
  expect explanation(:law(:exams, :ungifted), citizen)
    == "You have clever hands, which is a shellwright’s gift."
  expect explanation(:law(:market, :price(5)), citizen) == "It takes 5 pearls, and you have 2."
  expect explanation(:law(:urn, :full(6)), citizen) == "All 6 places went to people ahead of you."
  expect explanation(:law(:need, :full(1)), citizen).starts_with("The only place")
}

test "an option counts the places that are left, and your place in line" {
  var now = Generation(by_lot, :founding, cohort())
  expect now.choose(:trade(:diver)) and now.choose(:trade(:diver))
  expect place_in_line(now)
    == "Under Common Purse, people choose in an order drawn by lot. You are 3rd of 24."
  expect effects(now, now.citizens[now.line[0]], :trade(:diver))
    == ["pays 3 pearls and a share of the purse", "+2 fortune", "4 of 6 left"]
}

test "the water takes half of what's left after the ticket" {
  var now = Generation(samples.by_wealth, :founding, cohort((_, birth) => birth.inheritance = 10))
  for _ in 0..3 { finish_stage(edit now) }
  citizen = now.citizens[now.line[0]]
  expect citizen.pearls == 17
  expect effects(now, citizen, :plan(:climb))
    == ["costs 7 pearls", "safe", "the water takes 5 pearls", "8 of 8 left"]
  expect effects(now, citizen, :plan(:row))
    == ["4 in 6 chance of drowning", "the water takes 8 pearls", "+2 fortune if you save someone"]
}
