import json
import random
import test_tabs { BrowserTab, css, wait }

import ../playing {
  are_about, face, laws_of_birth, laws_of_lot, moves_to, open_another_tab, pick, press, record_of,
  resume, seal_laws_of_birth, seed, tick, ticked,
}
import ../rules/choices { Stage }
import ../words/options

with test_tabs

test "an amendment is still ticked after a reload" {
  tab = resume(moves_to(:ballot, generation: 2))
  tab.click("Weakest First")
  tab.reload()
  expect ticked(tab) == ["Bloodlines", "Old Hearths", "Weakest First"]
}

test "a tick that was never sealed doesn't pass for the old law in a later generation" {
  set_time_limit(120s)
  first = resume([])
  first.click("Guild Fees")

  second = open_another_tab()
  seal_laws_of_birth(second)
  second.click("Draw the lot")
  for stage in Stage.all { pick(second, options.title(stage.fallback)) }
  second.click("Next generation")
  wait(1s)
  expect ticked(first) == ["Bloodlines", "Old Hearths", "Guilds Only"]
}

test "whatever is pressed in either tab, the other tab and a reload show the same" {
  set_time_limit(240s)
  tabs = [resume([]), open_another_tab()]
  var rng = random.new(1)

  // A screen's main button, or any law or open option. These presses reach the second generation.
  for _ in 0..20 {
    (pressed, other) = if rng.chance(0.5) { (tabs[0], tabs[1]) } else { (tabs[1], tabs[0]) }
    controls = css(".ballot label:not(:has(:checked)) strong, .offer:enabled strong")
    can_go_on = pressed.count(css(".actions .primary:enabled")) == 1
    if rng.choice(pressed.texts(controls)) is some(title) and (not can_go_on or rng.chance(0.6)) {
      pressed.click(css("strong", text: title))
    } else {
      pressed.click(css(".actions .primary"))
    }

    wait(1s)
    shown = (pressed.texts(css("main")), ticked(pressed))
    expect (other.texts(css("main")), ticked(other)) == shown
    pressed.reload()
    wait(1s)
    expect (pressed.texts(css("main")), ticked(pressed)) == shown
  }

  expect tabs[0].has_text(css(".eyebrow"), "Generation 2")
}

// The three totals, the rows' fortunes and the faces' fortunes.
fn fortunes(tab: BrowserTab) -> List<Text> {
  tab.texts(css(".estimates b, .births td:nth-child(3) span, .faces b"))
}

fn changes(tab: BrowserTab, within: Str = "main") -> List<Text> {
  tab.texts(css("{within} .change"))
}

fn tenths(figure: Str) -> Int {
  figure.replace("−", "-").replace(".", "").to_int() else panic("it's a figure")
}

test "a held draft shows no changes until another is ticked, and a reload forgets it" {
  tab = resume([])
  tick(tab, laws_of_birth[..2])
  expect tab.is_disabled("Hold to compare")
  tick(tab, laws_of_birth[2..])
  held = fortunes(tab)
  press(tab, "Hold to compare")
  expect changes(tab).is_empty() and fortunes(tab) == held and tab.is_focused("Hold to compare")

  tick(tab, ["Weakest First"])
  expect tab.texts(css(".held")) == ["Against Bloodlines, Old Hearths and Guilds Only."]
  shown = fortunes(tab)
  expect changes(tab).map(tenths) == List.filled_by(32, at => tenths(shown[at]) - tenths(held[at]))
  expect are_about(shown[..3], [15.4, 8.2, 2.0])
  expect tab.texts(css(".estimates .better")) == changes(tab, ".estimates")
  expect tab.texts(face("Vesna Winkle", "b")) == ["10.0"]
  expect are_about(tab.texts(face("Vesna Winkle", ".better")), [4.0], margin: 1.0)
  [fortune, change] = tab.texts(face("Finn Tarr", ":is(b, .worse)")) else panic("he pays")
  expect are_about([fortune], [13.4], margin: 1.0) and tenths(fortune) - tenths(change) == 150
  expect tab.texts(face("Nils Nacre", ":is(b, .change)")) == ["25.0", "0.0"]
  expect tab.name_of(face("Nils Nacre")) == "Nils Nacre, average fortune 25.0, change 0.0"

  tab.reload()
  wait(1s)
  expect ticked(tab) == ["Bloodlines", "Old Hearths", "Weakest First"] and fortunes(tab) == shown
  expect changes(tab).is_empty() and tab.texts(css(".held")) == ["A forecast for this draft."]
}

test "the last generation's laws are held, and are forecast for the new children" {
  tab = resume(moves_to(:ballot, generation: 2))
  wait(1s)
  held = fortunes(tab)
  expect changes(tab).is_empty()

  tick(tab, laws_of_lot)
  expect tab.texts(css(".held")) == ["Against Bloodlines, Old Hearths and Guilds Only."]
  shown = fortunes(tab)
  expect are_about(shown[..3], [16.9, 12.0, 0.5])
  expect changes(tab).map(tenths) == List.filled_by(32, at => tenths(shown[at]) - tenths(held[at]))
  [crown, _, _, rim, _] = changes(tab, ".births") else panic("there are five rows")
  expect are_about([crown, rim], [-5.8, 3.1])

  tick(tab, laws_of_birth)
  expect changes(tab).is_empty() and fortunes(tab) == held
}

test "a new hold takes the place of the old at once, even before its forecast has come" {
  tab = resume(moves_to(:ballot, generation: 2))
  tick(tab, ["Weakest First"])
  for label in ["Paid Places", "Hold to compare", "Weakest First"] { tab.click(label) }
  expect tab.texts(css(".held")) == ["Against Bloodlines, Old Hearths and Paid Places."]
  expect changes(tab).is_empty()
  wait(1s)
  (shown, changed) = (fortunes(tab), changes(tab))
  tick(tab, ["Paid Places"])
  held = fortunes(tab)
  expect changed.map(tenths) == List.filled_by(32, at => tenths(shown[at]) - tenths(held[at]))
}

test "a new generation or a new city forgets the press, even if another tab begins it" {
  next_generation = record_of(moves_to(:ballot, generation: 2))
  new_city = record_of([], city: seed + 1, amendments: [:bloodlines, :hearths, :guilds])
  for elsewhere in [next_generation, new_city] {
    tab = resume([])
    tick(tab, laws_of_lot)
    tab.click("Hold to compare")
    tick(tab, ["Paid Places"])
    expect changes(tab).size == 32
    tab.store(:unsent, "turtle", json.encode(elsewhere))
    wait(1s)
    expect fortunes(tab).size == 32 and changes(tab).is_empty()
    tab.close()
  }
}
