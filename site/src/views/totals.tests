import json
import test_tabs { BrowserTab, css, wait }

import ../playing {
  Way, are_about, face, is_in_sight, laws_of_birth, laws_of_lot, moves_to, pick, press, record_of,
  resume, tick, vesnas_life, whole_game,
}
import ../rules/game { Record }
import ../rules/laws { Law }
import ../rules/samples { by_birth }

with test_tabs

fn totals(tab: BrowserTab) -> List<Text> { tab.texts(css(".estimates b")) }

test "the forecast needs all three laws, and is the same after a reload" {
  tab = resume([])
  tick(tab, ["Bloodlines", "Old Hearths"])
  expect tab.is_visible("The forecast needs all three laws.") and totals(tab).is_empty()

  tick(tab, ["Guilds Only"])
  shown = totals(tab)
  expect are_about(shown, [15.0, 4.4, 5.0])
  expect tab.texts(css(".estimates dt")) == ["average fortune", "worst-off quarter", "drowned"]
  expect not tab.is_visible("The forecast needs all three laws.")
  tab.reload()
  wait(1s)
  expect totals(tab) == shown
}

test "a tick shows at once, and the last draft's figures go with it" {
  tab = resume([])
  tick(tab, laws_of_birth)
  tab.click("Weakest First")
  expect tab.is_checked("Weakest First") and totals(tab) == [pending, pending, pending]
  wait(1s)
  expect are_about(totals(tab), [15.4, 8.2, 2.0])

  // Each of these comes before the forecast for the one before it.
  tick(tab, laws_of_lot)
  expect are_about(totals(tab), [14.3, 8.4, 1.5])
}

test "sealing doesn't wait for a forecast" {
  tab = resume([])
  for law in laws_of_birth { tab.click(law) }
  expect totals(tab) == [pending, pending, pending]
  tab.click("Seal the laws")
  expect tab.texts(css(".charter strong")) == ["Bloodlines.", "Old Hearths.", "Guilds Only."]
}

test "a later generation opens with the old laws' forecast for the new children" {
  tab = resume(moves_to(:ballot, generation: 2))
  wait(1s)
  expect are_about(totals(tab), [18.3, 11.5, 1.6])
}

test "on a small phone the totals stay in view, and clear of each law as it's ticked" {
  set_time_limit(120s)
  tab = resume(moves_to(:ballot, generation: 2))
  tab.resize(320, 640)
  for law in Law.all {
    tab.press_in(law.title, "space")
    wait(1s)
    shown = tab.bounding_box(css(".estimates"))
    expect shown.y + shown.height <= 640.0 and not tab.overflows_horizontally(css("html"))
    expect is_in_sight(tab, css("label:has([aria-label='{law.title}']:checked)"), 640)
  }
}

// The real totals, and then the forecast ones.
fn side_by_side(tab: BrowserTab, within: Str) -> List<Text> {
  tab.texts(css("{within} .law-and-luck dd"))
}

const real_totals: List<Text> = ["16.0", "6.5", "3"]

test "looking, holding and picking change nothing, and the forecast stands beside the real totals" {
  set_time_limit(120s)
  tab = resume([])
  tick(tab, laws_of_lot)
  saved = tab.stored(:unsent, "turtle")
  press(tab, "Hold to compare")
  for name in ["Vesna Winkle", "Pia Highwater"] {
    press(tab, face(name))
    press(tab, "Close")
  }

  expect tab.stored(:unsent, "turtle") == saved
  tick(tab, ["Guild Fees", "Stilt Levy"])
  tick(tab, laws_of_birth)
  forecast = totals(tab)
  press(tab, "Seal the laws")
  expect json.decode<Record>(tab.stored(:unsent, "turtle") else "") == record_of([:seal(by_birth)])

  // The lot falls on Vesna.
  tab.store(:unsent, "turtle", json.encode(record_of(moves_to(:first_choice))))
  for title in [
    "Become a barnacle scraper",
    "Live on the Rim",
    "Work double tides",
    "Stay at home",
  ] {
    wait(1s)
    pick(tab, title)
  }

  wait(1s)
  expect tab.texts(css("h2")) == ["Vesna Winkle drowned"] and tab.texts(css(".total dd")) == ["1"]
  expect side_by_side(tab, ".others") == real_totals + forecast
}

test "a game that's already saved shows the forecast that each ballot would have" {
  set_time_limit(180s)
  expect moves_to(:reckoning) == vesnas_life(by_birth)

  var expected = List<List<Text>>()
  for generation in 1..=5 {
    [.., :seal(laws)] = moves_to(:sealed, generation: generation) else panic("laws were sealed")
    tab = resume(moves_to(:ballot, generation: generation))
    tick(tab, [laws.work.title, laws.housing.title, laws.shell.title])
    forecast = totals(tab)
    tab.store(
      :unsent,
      "turtle",
      json.encode(record_of(moves_to(:reckoning, generation: generation))),
    )
    tab.reload()
    wait(1s)
    expected.push(side_by_side(tab, ".others"))
    expect expected[generation - 1][3..] == forecast
    tab.close()
  }

  expect expected[0][..3] == real_totals and are_about(expected[0][3..], [15.0, 4.4, 5.0])
  book = resume(whole_game())
  wait(1s)
  expect List.filled_by(5, at => side_by_side(book, ".chapter:nth-of-type({at + 1})")) == expected
}

test "the arrow keys tick laws without taking them under the totals" {
  tab = resume(moves_to(:ballot, generation: 2))
  tab.resize(320, 640)
  tab.focus("Bloodlines")
  for key in ["down", "down", "tab", "down", "down", "tab", "down", "down"] {
    tab.press(key)
    expect is_in_sight(tab, css("label:has(:checked:focus)"), 640)
  }
}

test "the forecast scrolls underneath the totals, and never over them" {
  set_time_limit(120s)
  for part in ["#spread", ".births", ".faces"] {
    tab = resume([])
    tick(tab, laws_of_birth)
    gap = tab.bounding_box(css(part)).y - tab.bounding_box(css(".actions")).y
    tab.scroll_by(css("html"), 0.0, gap)

    // If the button were covered, this would miss it, or scroll the cover away first.
    tab.point_at("Hold to compare", 20.0, 10.0)
    tab.pointer_down()
    tab.pointer_up()
    expect tab.bounding_box(css(part)).overlaps(tab.bounding_box("Hold to compare"))
    expect tab.texts(css(".held")) == ["A forecast for the held laws. Tick others to compare."]
    tab.close()
  }
}

const jump = "↓ Full forecast"

test "one press in the totals' bar brings the forecast into view, even below the warning" {
  set_time_limit(180s)
  for (width, height, is_full) in [(320, 640, false), (1280, 800, false), (320, 640, true)] {
    tab = resume([])
    tab.resize(width, height)
    tab.set_storage_full(is_full)
    tick(tab, laws_of_birth[..2])
    expect not tab.is_visible(jump)
    tick(tab, laws_of_birth[2..])

    heading = css("h3", text: "The forecast")
    for way in Way.all {
      tab.scroll_by(css("html"), 0.0, -9999.0)
      expect tab.bounding_box(heading).y > F64(height)
      press(tab, jump, way: way)
      warning = if is_full { some(tab.bounding_box(css(".unsaved"))) } else { none }
      top = warning.map(box => box.y + box.height) else 0.0
      expect top <= tab.bounding_box(heading).y < top + 60.0 and tab.is_focused(heading)
    }

    tab.close()
  }
}

test "the way to the forecast makes the bar no taller, and keeps clear of the totals" {
  set_time_limit(120s)
  tab = resume([])
  sizes = [(320, 640), (390, 800), (481, 800), (640, 320), (833, 800), (1280, 800)]
  heights = sizes.map(((width, height)) => {
    tab.resize(width, height)
    tab.bounding_box(css(".actions")).height
  })

  tick(tab, laws_of_birth)
  tab.click("Hold to compare")
  tick(tab, ["Weakest First"])
  for at, (width, height) in sizes {
    tab.resize(width, height)
    expect tab.bounding_box(css(".actions")).height == heights[at]
    words = tab.bounding_boxes(css(".outlook :is(dt, dd, p, .hold, .primary)"))
    expect not words.any(box => box.overlaps(tab.bounding_box(jump)))
    expect not tab.overflows_horizontally(jump) and not tab.overflows_horizontally(css("html"))
  }
}

test "what happened rounds a half up, and has its own label for the worst off" {
  tab = resume([:seal(by_birth), :draw(1)])
  tab.set_reduced_motion(false)
  for title in [
    "Become a barnacle scraper",
    "Live on the Crown",
    "Voyage to the horizon",
    "Row with the rescuers",
  ] {
    pick(tab, title)
  }

  wait(4s)
  expect tab.texts(css("h2")) == ["Nils Nacre lived"] and tab.texts(css(".total dd")) == ["19"]

  // That's 16.25 each.
  expect tab.texts(css(".gallery b")).filter_map(text => text.to_int()).sum() == 390
  expect side_by_side(tab, ".others")[..3] == ["16.3", "8.3", "2"]
  expect tab.texts(css(".law-and-luck dt")) == [
    "average fortune", "for the worst-off quarter", "drowned",
    "average fortune", "worst-off quarter", "drowned",
  ]
}
