// The odds that the page states are the odds of the thing that it names. These tests read both from
// the words, and count how often that thing happens over the six faces of a person's die.
import ../rules/births
import ../rules/city { Era, Household }
import ../rules/flood { Fate }
import ../rules/generation { Generation }
import ../rules/instinct
import ../rules/laws { Laws }
import ../rules/outcome
import ../rules/people { Plan }
import ./biography
import ./options
import ./statutes

fn is_named(fate: Fate, words: Str) -> Bool {
  if words.starts_with("going under") { return fate is :rescued(_) | :drowned }
  if words.starts_with("drowning") { return fate == :drowned }
  panic("these tests don't know what that would be the odds of")
}

// On how many of their six rolls the thing happens, with everyone else's luck as it was.
fn rolls_with(thing: Str, lived: Generation, laws: Laws, who: Household, plan: Plan) -> Int {
  var citizens = copy lived.citizens, rolls = 0
  citizens[who].plan = plan
  for roll in 0..6 {
    citizens[who].birth.roll = roll
    if is_named(flood.fates(laws, lived.era, citizens)[who], thing) { rolls += 1 }
  }

  rolls
}

// Reads words such as "3 in 6 chance of going under".
fn stated_odds(words: Str) -> (Int, Str)? {
  (lead, thing) = words.cut_text(" in 6 chance of ")
  (try lead[lead.size - 1..].to_int(), try thing)
}

test "an option's odds are those of what it names" (seed: Int, laws: Laws, era: Era) {
  lived = instinct.live_out(laws, era, births.founders(seed))
  for who, citizen in lived.citizens {
    for plan in Plan.all {
      said = options.effects(lived, citizen, :plan(plan))
      (sixths, thing) =
        said.filter_map(effect => stated_odds(effect)).first() else (0, "going under")
      expect rolls_with(thing, lived, laws, who, plan) == sixths
      expect said.has("safe") == (sixths == 0)
    }
  }
}

test "a biography's odds are those of what it names" (seed: Int, laws: Laws, era: Era) {
  lived = instinct.live_out(laws, era, births.founders(seed))
  all = outcome.outcomes(lived)
  for ended in all {
    story = biography.tell(ended, all, era).join(" ")
    plan = ended.citizen.plan else panic("the turtle has dived")
    if stated_odds(story) is some((sixths, thing)) {
      expect rolls_with(thing, lived, laws, ended.who, plan) == sixths
    }
  }
}

test "only a person is said to have gone under, and never a street" (
  seed: Int,
  laws: Laws,
  era: Era,
) {
  all = outcome.outcomes(instinct.live_out(laws, era, births.founders(seed)))
  for ended in all {
    story = biography.tell(ended, all, era).join(" ")
    expect story.contains("went under") == (ended.fate is :rescued(_))
  }
}

test "stilts cut the odds of what their law names, by no more than it says" (
  seed: Int,
  others: Laws,
  era: Era,
) {
  words = statutes.fine_print(:stilts, era)
  thing = words.cut_text("cut the risk of ").1 else panic("it names a risk")
  expect thing.ends_with(" by up to 2 in 6.")

  (raised, level) = (Laws { ..others, housing: :stilts }, Laws { ..others, housing: :market })
  lived = instinct.live_out(raised, era, births.founders(seed))
  for who in 0..lived.citizens.size {
    for plan in Plan.all {
      cut = rolls_with(thing, lived, level, who, plan) - rolls_with(thing, lived, raised, who, plan)
      expect 0 <= cut <= 2
    }
  }
}
