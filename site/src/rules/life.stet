// The player's life, as one member of a generation. It waits in the same line as everyone else, and
// can only change the generation by the same `choose`.
import ./charter
import ./choices { Choice }
import ./city { Household }
import ./generation { Generation, has_same_choices }
import ./instinct
import ./people { Citizen }

pub type Life { pub readonly you: Household, pub readonly generation: Generation }
  // The page waits only at your own turn, so you never choose for anybody else.
  claim @generation.chooser() is none or @generation.chooser() == @you

pub fn Life.new(you: Household, take generation: Generation) -> Life {
  claim result.you == you and result.generation.laws == old generation.laws
  claim result.citizen().birth == old generation.citizens[you].birth
  claim has_same_births(result.generation, generation)

  wait_for_turn(edit generation, you)
  Life { you, generation }
}

pub fn Life.citizen(self) -> read Citizen { @generation.citizens[@you] }

// Returns false if the option is barred, or belongs to another stage of life.
pub fn Life.choose(edit self, choice: Choice) -> Bool {
  spec before = old @generation
  claim result
    == (not before.is_over()
      and choice.stage() == before.stage
      and before.bar(@you, choice) is none)
  claim if result { choice.is_taken_by(@citizen()) }
  claim if result {
    has_same_choices(@citizen(), choice.made_by(before.citizens[@you]))
  }

  claim if not result { identical(self, old self) }
  claim @you == old @you and @generation.laws == before.laws
  claim has_same_births(@generation, before)

  // By your next turn you've paid the price, had the pay and any share of the purse, and no more.
  claim if result {
    was = before.citizens[@you]
    share = if choice is :trade(_) { @generation.purse_share() } else { 0 }
    @citizen().pearls == was.pearls + charter.gain(choice, before.laws, before.era, was) + share
  }

  if not @generation.choose(choice) { return false }
  wait_for_turn(edit @generation, @you)
  true
}

fn wait_for_turn(edit generation: Generation, you: Household) {
  claim generation.chooser() is none or generation.chooser() == you
  claim generation.laws == old generation.laws
  claim has_same_births(generation, old generation)

  // Instinct never chooses for you.
  claim has_same_choices(generation.citizens[you], old generation.citizens[you])

  // Nor does it touch your pearls, though you may get your share of the purse meanwhile.
  claim generation.citizens[you].pearls
    == old generation.citizens[you].pearls + generation.share_since(old generation)
  claim if old generation.stage != :youth {
    generation.purse_share() == (old generation).purse_share()
  }

  while generation.chooser() != you and instinct.preferred(generation) is some(choice) {
    _ = generation.choose(choice)
  }
}

// The same people, born into the same era.
pub spec fn has_same_births(one: Generation, other: Generation) -> Bool {
  one.era == other.era
    and every who: Household { one.citizens[who].birth == other.citizens[who].birth }
}
