// A forecast's chances and fortunes, as they're shown.
import ../rules/forecast { Endings, Prospects }
import ./means { Mean }

// Stands in for a figure that's still being worked out, so that nothing moves when it comes.
pub const pending = "…"

fn percent(times: Int, tries: Int) -> Int {
  require 0 <= times <= tries and tries > 0

  // Nothing is called impossible if it ever happened, or certain if it ever didn't.
  claim (result == 0) == (times == 0) and (result == 100) == (times == tries)

  // Otherwise it's the nearest.
  claim if tries <= 100 * times <= 99 * tries {
    -tries < 2 * (result * tries - 100 * times) <= tries
  }

  claim if 0 < 100 * times < tries { result == 1 }
  claim if 99 * tries < 100 * times < 100 * tries { result == 99 }

  nearest = (200 * times + tries) / (2 * tries)
  if 0 < times < tries { nearest.clamp(1, 99) } else { nearest }
}

pub fn chance(times: Int, tries: Int) -> Text { "{percent(times, tries)}%" }

pub fn fortune(prospects: Prospects) -> Mean { Mean(prospects.fortune, prospects.lives) }

// The three chances of a life.
pub table Odds | heading: Str | label: Str {
  guild        | "Guild"      | "joins a guild"
  dry_street   | "Dry street" | "settles on a dry street"
  drowning     | "Drowning"   | "drowns"
}

pub fn Odds.chance(self, prospects: Prospects) -> Text {
  times = match self {
    :guild => prospects.in_guild
    :dry_street => prospects.on_dry_street
    :drowning => prospects.drowned
  }

  chance(times, prospects.lives)
}

// The drawing of each fortune's chance in words, for someone who can't see it.
pub fn describe(spread: [Endings]) -> Text {
  lives = spread.sum(endings => endings.lived + endings.drowned)
  lived = each_fortune(spread.map(endings => endings.lived), lives)
  drowned = each_fortune(spread.map(endings => endings.drowned), lives)
  "The chance of each fortune. Lived: {lived}. Drowned: {drowned}."
}

fn each_fortune(counts: [Int], lives: Int) -> Text {
  var chances = List<Text>()
  for amount, count in counts {
    if count > 0 { chances.push("{chance(count, lives)} with {amount}") }
  }

  if chances.is_empty() { "nobody" } else { chances.join(", ") }
}
