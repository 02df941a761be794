import ./city { Street, Trade }

const usual = Laws { work: :purse, housing: :rooms, shell: :urn }

fn citizen(pearls: Pearls = 0, street: Street = :lanes, trade: Trade? = none) -> Citizen {
  Citizen { birth: Newborn { street, family_trade: :wright, gift: :numbers }, pearls, trade }
}

fn bar(laws: Laws, who: Citizen, choice: Choice, taken: Size = 0) -> Bar? {
  find_bar(laws, :founding, who, choice, taken)
}

test "Bloodlines opens only the family's guild, however many have joined it" {
  laws = Laws { ..usual, work: :bloodlines }
  expect bar(laws, citizen(), :trade(:wright), taken: 20) is none
  expect bar(laws, citizen(pearls: 99), :trade(:reader)) == :law(:bloodlines, :other_family)
}

test "Guild Fees takes the exact fee, and adds two seats" {
  laws = Laws { ..usual, work: :fees }
  expect bar(laws, citizen(pearls: 5), :trade(:reader)) == :law(:fees, :price(6))
  expect bar(laws, citizen(pearls: 6), :trade(:reader), taken: 3) is none
  expect bar(laws, citizen(pearls: 6), :trade(:reader), taken: 4) == :law(:fees, :full(4))
}

test "Examinations opens only the guild that suits the gift" {
  laws = Laws { ..usual, work: :exams }
  expect bar(laws, citizen(), :trade(:reader)) is none
  expect bar(laws, citizen(), :trade(:wright)) == :law(:exams, :ungifted)
}

test "Old Hearths leaves the street of birth and the Rim" {
  laws = Laws { ..usual, housing: :hearths }
  open = Street.all.filter(street => bar(laws, citizen(pearls: 99), :home(street)) is none)
  expect open == [:rim, :lanes]
}

test "the Open Market and the Stilt Levy charge the same rents, but only the market builds" {
  (market, stilts) = (Laws { ..usual, housing: :market }, Laws { ..usual, housing: :stilts })
  expect bar(market, citizen(pearls: 8), :home(:crown)) == :law(:market, :price(9))
  expect bar(stilts, citizen(pearls: 8), :home(:crown)) == :law(:stilts, :price(9))
  expect bar(market, citizen(pearls: 9), :home(:crown), taken: 4) is none
  expect bar(stilts, citizen(pearls: 9), :home(:crown), taken: 3) == :law(:stilts, :full(3))
}

test "only Paid Places lets someone from a dry street onto the high shell" {
  dry = citizen(pearls: 7, street: :terraces, trade: :diver)
  expect bar(usual, dry, :plan(:climb)) == :law(:urn, :stays_dry)
  expect bar(Laws { ..usual, shell: :tickets }, dry, :plan(:climb), taken: 7) is none
}

test "Guilds Only shuts out scrapers" {
  laws = Laws { ..usual, shell: :guilds }
  expect bar(laws, citizen(trade: :scraper), :plan(:climb)) == :law(:guilds, :no_guild)
  expect bar(laws, citizen(trade: :diver), :plan(:climb)) is none
}

test "some bars are no law's doing" (laws: Laws) {
  frail = Citizen { birth: Newborn { is_frail: true }, pearls: 5 }
  expect bar(laws, frail, :trade(:diver)) == :circumstance(:weak_lungs)
  expect bar(laws, frail, :plan(:row)) == :circumstance(:weak_lungs)
  expect bar(laws, frail, :plan(:sail)) == :circumstance(:no_boat)
  expect bar(laws, frail, :pursuit(:boat)) == :circumstance(:poverty(6))
  expect bar(laws, Citizen { ..frail, trade: :wright }, :pursuit(:boat)) is none
}
