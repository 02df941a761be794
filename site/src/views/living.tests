import test_tabs { css }

import ../playing { ScreenName, led_by_instinct, moves_to, pick, resume }
import ../rules/samples { by_birth, by_lot, by_wealth }

with test_tabs

// Vesna Winkle is frail and penniless, and was born on the Rim with a head for numbers.
const vesna = 20

// Pia Highwater was born on the Crown to tide-readers, with 12 pearls and the gift for it.
const pia = 0

test "a poor child is told what bars each option, all through life" {
  tab = resume([:seal(by_wealth), :draw(vesna)])
  expect tab.texts(css("h2")) == ["You are Vesna Winkle"]
  expect tab.texts(css(".bar")) == [
    "Barred by weak lungs. You were born without the breath for it.",
    "Barred by the law of Guild Fees. It takes 3 pearls, and you have 0.",
    "Barred by the law of Guild Fees. It takes 6 pearls, and you have 0.",
  ]
  expect tab.count(css(".offer:disabled")) == 3
  pick(tab, "Become a barnacle scraper")
  expect tab.is_focused(css("#question"))
  pick(tab, "Live on the Rim")
  expect tab.texts(css(".bar")) == [
    "Barred by poverty. It takes 6 pearls, and you have 3.",
    "Barred by poverty. It takes 7 pearls, and you have 3.",
  ]
  pick(tab, "Work double tides")
  expect tab.texts(css(".figures dd")) == ["7", "barnacle scraper", "the Rim"]
  expect tab.texts(css(".effects"))[0] == "5 in 6 chance of going under · the water takes 3 pearls"
  expect tab.texts(css(".bar b")).has("Barred by having no boat.")
}

test "one pearl is singular, and a wish to use a gift names its trade" {
  tab = resume([:seal(by_birth), :draw(12)])
  expect tab.texts(css("h2")) == ["You are Juno Sprat"]
  expect tab.texts(css(".figures > :first-child > *")) == ["pearl", "1"]
  expect tab.texts(css(".wish")) == ["You wish to become a pearl diver."]
  pick(tab, "Become a barnacle scraper")
  expect tab.texts(css(".figures > :first-child > *")) == ["pearls", "6"]
}

test "a rich child pays and earns what the option said" {
  tab = resume([:seal(by_wealth), :draw(pia)])
  expect tab.count(css(".bar")) == 0
  expect tab.texts(css(".effects"))[3].starts_with("costs 6 pearls · pays 19 pearls · +3 fortune")
  pick(tab, "Become a tide-reader")

  // She ties with Nils Nacre at 25 pearls, and wins the lot between them.
  expect tab.texts(css(".line"))
    == ["Under Open Market, the richest choose first. You are 1st of 24."]
  expect tab.texts(css(".effects"))[3] == "costs 9 pearls · +5 fortune · stays dry · 5 of 5 left"
  pick(tab, "Live on the Crown")
  expect tab.texts(css(".figures dd")) == ["16", "tide-reader", "the Crown"]
}

test "the laws of birth bind the rich too" {
  tab = resume([:seal(by_birth), :draw(pia)])
  expect tab.texts(css(".bar"))
    == List.filled(2, "Barred by the law of Bloodlines. You come from a family of tide-readers.")
  expect tab.count(css(".line")) == 0
  pick(tab, "Become a tide-reader")
  expect tab.texts(css(".bar"))
    == List.filled(2, "Barred by the law of Old Hearths. You were born on the Crown.")
  pick(tab, "Live on the Crown")
  pick(tab, "Work double tides")
  expect tab.texts(css(".bar b"))[0] == "Barred by the law of Guilds Only."
  expect tab.texts(css(".offer:has(.granted) strong")) == ["Row with the rescuers"]
}

test "whoever builds a boat still has their last choice to make" {
  tab = resume([:seal(by_birth), :draw(pia)])
  for title in ["Become a tide-reader", "Live on the Crown", "Build a boat"] { pick(tab, title) }
  expect tab.texts(css("#question")) == ["At 55. The turtle draws breath. Where will you be?"]
  expect tab.texts(css(".figures dd"))[0] == "23"
  expect tab.texts(css(".offer:enabled strong"))
    == ["Stay at home", "Ride it out by boat", "Row with the rescuers"]
}

const warning = "Whoever goes under drowns, unless a rescuer pulls them out."

test "the last choice gives the odds of going under, and says what comes of that" {
  tab = resume(moves_to(:last_choice))
  expect tab.texts(css(".effects")) == ["5 in 6 chance of going under"]
  expect tab.is_visible(warning)
}

test "a screen warns of drowning exactly when an open option has a risk" {
  set_time_limit(180s)
  var warned_at_last = Set<Bool>()

  // Between them they're frail and sound, on streets that flood and streets that don't.
  for you in 0..24 {
    moves = led_by_instinct([(by_lot, you)])
    for screen in [ScreenName.first_choice, :second_choice, :third_choice, :last_choice] {
      if you != vesna and screen != :last_choice { continue }
      tab = resume(moves_to(screen, game: moves))
      has_risk = tab.texts(css(".offer:enabled")).any(option => option.contains(" in 6 chance"))
      expect tab.is_visible(warning) == has_risk
      if screen == :last_choice { warned_at_last.add(has_risk) }
      tab.close()
    }
  }

  expect warned_at_last.size == 2
}

test "a double click makes one choice" {
  tab = resume([:seal(by_lot), :draw(vesna)])
  tab.double_click(css(".offers li:first-child .offer"))
  expect tab.texts(css("#question")) == ["At 25. Where will you live?"]
}
