// The city itself, which is the same whatever its laws: the streets, the trades and the five eras.

// How many children are born in each generation, one to each household.
pub const cohort_size = 24

// A household, and so also its member in any one generation.
pub type Household = Int where 0 <= it < cohort_size
pub type Pearls = Int where it >= 0

// The streets ring the shell, from the waterline up. The Rim has room for everyone.
pub table Street | title: Str     | level: Int | rent: Pearls | rooms: Size {
  rim            | "the Rim"      | 0          | 0            | cohort_size
  lanes          | "the Lanes"    | 1          | 2            | 7
  terraces       | "the Terraces" | 2          | 5            | 5
  crown          | "the Crown"    | 3          | 9            | 3
}

// Every trade but scraping has a guild, with only so many seats.
pub table Trade | title: Str         | wage: Pearls | esteem: Int | fee: Pearls | seats: Size {
  scraper       | "barnacle scraper" | 3            | 0           | 0           | cohort_size
  diver         | "pearl diver"      | 7            | 1           | 1           | 6
  wright        | "shellwright"      | 9            | 2           | 3           | 4
  reader        | "tide-reader"      | 13           | 2           | 6           | 2
}

// `depth` is how many streets the dive floods, and `places` is how many the high shell holds.
// `boom` is added to every guild wage, and `frail_births` children are born with weak lungs.
pub table Era | title: Str           | depth: Int | places: Size | boom: Int | frail_births: Size {
  founding    | "The Founding"       | 2          | 6            | 0         | 4
  plenty      | "The Fat Years"      | 1          | 2            | 3         | 4
  cough       | "The Coughing Years" | 2          | 5            | 0         | 10
  dearth      | "The Lean Years"     | 2          | 5            | -3        | 4
  deep        | "The Deep Dive"      | 3          | 8            | 0         | 5
}

// How many streets' worth of water stands over this street at the bottom of the dive.
pub fn Era.water_over(self, street: Street) -> Int { max(@depth - street.level, 0) }

pub fn Era.floods(self, street: Street) -> Bool { @water_over(street) > 0 }

// The turtle always floods the lowest street, and never the highest.
claim every era: Era { era.floods(:rim) and not era.floods(:crown) }
