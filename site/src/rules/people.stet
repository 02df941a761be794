// What a person is born with, and what they've made of it so far.
import ./city { Pearls, Street, Trade }

pub table Gift | title: Str           | trade: Trade {
  water        | "a swimmer’s stroke" | :diver
  hands        | "clever hands"       | :wright
  numbers      | "a head for numbers" | :reader
}

// What a person wants most. Each is granted by one kind of choice.
pub type Wish = calling | view | horizon | company | courage

// What a person does with their middle years.
pub type Pursuit = toil | feast | boat | voyage

// What a person does when the turtle dives.
pub type Plan = stay | climb | sail | row

// One face of a die, counted from 0.
pub type Roll = Int where 0 <= it < 6

pub data Newborn {
  given_name: Text = "",
  family_name: Text = "",
  is_girl: Bool = false,
  // The seed that their portrait is painted from.
  looks: Int = 0,
  street: Street = :rim,
  family_trade: Trade = :scraper,
  inheritance: Pearls = 0,
  gift: Gift = :water,
  wish: Wish = :calling,
  is_frail: Bool = false,
  // The seed of the lots that they'll draw, whenever a law puts people in line by lot.
  lots: Int = 0,
  // If two people draw the same lot for a line, the lower of these goes first. No two are alike.
  tie_lot: Int = 0,
  // They go under if this is less than their risk. It's cast at birth and kept hidden, so that the
  // same people can be compared under different laws.
  roll: Roll = 0,
  // The lowest lots are the first to be pulled from the water, and the first to make a rescue. This
  // too is hidden, and the same under any laws.
  rescue_lot: Int = 0,
}

pub data Citizen {
  birth: Newborn,
  pearls: Pearls = 0,
  trade: Trade? = none,
  home: Street? = none,
  pursuit: Pursuit? = none,
  plan: Plan? = none,
}

pub fn Newborn.name(self) -> Text { "{@given_name} {@family_name}" }

// All that a lawmaker may know of them.
pub fn Newborn.without_luck(self) -> Newborn {
  // Other claims compare people by this, so it mustn't lose anything else.
  claim self
    == Newborn { ..result, lots: @lots, tie_lot: @tie_lot, roll: @roll, rescue_lot: @rescue_lot }

  Newborn { ..self, lots: 0, tie_lot: 0, roll: 0, rescue_lot: 0 }
}

pub fn Citizen.new(birth: Newborn) -> Citizen { Citizen { birth, pearls: birth.inheritance } }

// People stay where they were born until they choose a home.
pub fn Citizen.street(self) -> Street { @home else @birth.street }

pub fn Citizen.is_in_guild(self) -> Bool { @trade is some(trade) and trade != :scraper }

pub fn Citizen.uses_gift(self) -> Bool { @trade == @birth.gift.trade }
