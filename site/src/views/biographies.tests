import test_tabs { BrowserTab, css, role, wait }

import ../playing { Way, is_in_sight, press, resume_on_phone, tap, vesnas_life, whole_game }
import ../rules/samples { by_birth }

with test_tabs

// Whether these parts of the open dialog can all be seen, without scrolling it.
fn shows(tab: BrowserTab, parts: Str) -> Bool {
  frame = tab.bounding_box(role(:dialog))
  tab.bounding_boxes(css("dialog :is({parts})")).all(box => {
    max(frame.y, 0.0) <= box.y and box.y + box.height <= frame.y + frame.height
  })
}

const start = ".eyebrow, h2, .portrait"

test "on a phone, a biography opens at its start, even after another was read to its end" {
  tab = resume_on_phone(vesnas_life(by_birth), 375, 553)
  tap(tab, [css("[aria-label^='Soren Wrack,']")])
  expect tab.texts(css("dialog :is(.eyebrow, h2)")) == ["You might have been", "Soren Wrack"]
  expect shows(tab, start) and not shows(tab, "footer")

  tab.scroll_by(role(:dialog), 0.0, 9999.0)
  expect shows(tab, "footer")
  tap(tab, ["Close", css("[aria-label^='Pia Highwater,']")])
  expect tab.texts(css("dialog h2")) == ["Pia Highwater"] and shows(tab, start)
}

const phones = [(320, 640), (375, 553), (390, 664), (740, 360)]

fn read_and_close(tab: BrowserTab, face: Str, way: Way, height: Int) {
  press(tab, face, way: way)
  expect shows(tab, start) and tab.name_of(face).starts_with(tab.texts(css("dialog h2"))[0])
  press(tab, "Close", way: way)
  expect tab.is_focused(face) and is_in_sight(tab, face, height)
}

test "after a dive, each face opens at its name and portrait, and closing leaves you at the face" {
  set_time_limit(4m)
  at = each(0..phones.size)
  (width, height) = phones[at]
  tab = resume_on_phone(vesnas_life(by_birth), width, height)
  for rank in 1..=24 {
    face = css(".gallery li:nth-child({rank}) button")
    read_and_close(tab, face, Way.all[(rank + at) % 3], height)
  }
}

test "in the book, a face from each life opens at its start, and closing leaves you at the face" {
  set_time_limit(4m)
  (width, height) = phones[each(0..phones.size)]
  tab = resume_on_phone(whole_game(), width, height)
  for life in 1..=5 {
    face = css(".chapter:nth-of-type({life}) .gallery li:nth-child({life * 5 - 1}) button")
    read_and_close(tab, face, Way.all[life % 3], height)
  }
}

test "every kind of dialog opens at its start, on the shortest screen" {
  set_time_limit(4m)
  way = Way.all[each(0..Way.all.size)]
  tab = resume_on_phone(vesnas_life(by_birth), 640, 320)
  face = css(".gallery li:first-child button")
  for opener in ["How it works", "Start over", face, "Next generation", face] {
    press(tab, opener, way: way)
    if opener == "Next generation" { continue }
    expect shows(tab, "h2")
    tab.press("escape")
    wait(1s)
  }
}
