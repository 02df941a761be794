import test_tabs { BrowserTab, css, open_blank_tab, role, wait }

import ../playing {
  are_about, face, is_in_sight, laws_of_birth, laws_of_lot, moves_to, resume, tap, tick,
}

with test_tabs

// The fortune, and then the chances of a guild, a dry street and drowning.
fn figures(tab: BrowserTab) -> List<Text> { tab.texts(css("dialog .figures dd")) }

// Each option, how often it was open, and any cause.
fn doors(tab: BrowserTab) -> List<Text> {
  List.filled_by(7, at => tab.texts(css(".openings li:nth-child({at + 1}) > *")).join(" | "))
}

test "under the laws of birth, Vesna is told what bars each of her seven options" {
  tab = resume([])
  tick(tab, laws_of_birth)
  expect tab.count(css(".faces button")) == 24 and tab.texts(face("Nils Nacre", "b")) == ["25.0"]
  on_face = tab.texts(face("Vesna Winkle", "b"))
  expect are_about(on_face, [6.0], margin: 1.0)

  tab.click(face("Vesna Winkle"))
  expect tab.texts(css("dialog h2")) == ["Vesna Winkle"]
  expect figures(tab)[..3] == [on_face[0], "0%", "0%"]
  expect are_about(figures(tab)[3..], [54.0], margin: 8.0)
  expect doors(tab) == [
    "The pearl divers’ guild | 0% | Barred by weak lungs.",
    "The shellwrights’ guild | 0% | Barred by the law of Bloodlines.",
    "The tide-readers’ guild | 0% | Barred by the law of Bloodlines.",
    "The Lanes | 0% | Barred by the law of Old Hearths.",
    "The Terraces | 0% | Barred by the law of Old Hearths.",
    "The Crown | 0% | Barred by the law of Old Hearths.",
    "The high shell | 0% | Barred by the law of Guilds Only.",
  ]
}

test "an option that was always open names no cause" {
  tab = resume([])
  tick(tab, ["Bloodlines", "Old Hearths", "Weakest First"])
  tab.click(face("Vesna Winkle"))
  expect figures(tab) == ["10.0", "0%", "0%", "0%"] and doors(tab)[6] == "The high shell | 100%"
}

test "an option that was sometimes open names what barred it otherwise" {
  tab = resume([])
  tick(tab, laws_of_lot)
  tab.click(face("Pia Highwater"))
  [name, chance, cause] = doors(tab)[5].split_text(" | ").list() else panic("it has three parts")
  expect name == "The Crown" and are_about([Text(chance)], [12.0], margin: 8.0)
  expect cause == "Otherwise barred by the law of Rooms by Lot."
}

test "a tick takes the last draft's figures off every face at once" {
  tab = resume([])
  tick(tab, laws_of_birth)
  tab.click("Weakest First")
  expect tab.texts(css(".faces b")) == List.filled(24, Text(pending))
}

test "Tab goes from the ballot to the seal and then the faces, which stay clear of the totals" {
  set_time_limit(120s)
  tab = resume([])
  tab.resize(320, 640)
  tick(tab, laws_of_birth)
  tab.focus("Guilds Only")
  ballot = tab.bounding_box("Guilds Only")
  tab.press("tab")
  expect tab.is_focused("Hold to compare")
  tab.press("tab")
  expect tab.is_focused("Seal the laws") and tab.bounding_box("Guilds Only") == ballot

  tab.press("tab")
  expect tab.is_focused("↓ Full forecast")
  tab.press("tab")
  expect tab.is_focused(css(".births"))
  for who in 1..=24 {
    tab.press("tab")
    expect is_in_sight(tab, css(".faces li:nth-child({who}) :focus"), 640)
  }

  tab.press("enter")
  expect tab.has_text(css("dialog h2"), "Skerry") and not tab.overflows_horizontally(role(:dialog))
  tab.press("escape")
  expect tab.is_focused(css(".faces li:last-child button"))
}

test "a finger can tick the laws and pick a face" {
  tab = open_blank_tab()
  tab.add_touch_screen()
  tab.set_reduced_motion(true)
  tab.set_frame_rate(4)
  tab.resize(320, 640)
  tab.visit("/")
  tap(tab, laws_of_birth)
  tab.tap(css(".faces li:first-child button"))
  expect tab.has_text(css("dialog h2"), "Highwater") and figures(tab).size == 4
  wait(1s)
  tab.tap("Close")
  expect tab.count(role(:dialog)) == 0
}

test "at any width, no figure covers a face or is cut off, and nothing scrolls sideways" {
  set_time_limit(120s)
  tab = resume(moves_to(:ballot, generation: 2))
  tick(tab, laws_of_lot)
  for width in [320, 390, 481, 833, 1280] {
    tab.resize(width, 640)
    portraits = tab.bounding_boxes(css(".faces .portrait"))
    shown = tab.bounding_boxes(css(".faces :is(b, .change)"))
    expect shown.size == 48 and not shown.any(box => portraits.any(it => it.overlaps(box)))
    for part in ["html", ".births", ".estimates"] {
      expect not tab.overflows_horizontally(css(part))
    }
  }
}
