import test_tabs { BrowserTab, css, role, wait }

import ../playing { by_birth, resume_on_phone, tap, vesnas_life }

with test_tabs

// Whether these parts of the open dialog can all be seen, without scrolling it.
fn shows(tab: BrowserTab, parts: Str) -> Bool {
  frame = tab.bounding_box(role(:dialog))
  tab.bounding_boxes(css("dialog :is({parts})")).all(box => {
    max(frame.y, 0.0) <= box.y and box.y + box.height <= frame.y + frame.height
  })
}

const start = ".eyebrow, h2, .portrait"

test "on a phone, a biography opens at its start, even after another was read to its end" {
  tab = resume_on_phone(vesnas_life(by_birth), 375, 553)
  tap(tab, [css("[aria-label^='Soren Wrack,']")])
  expect tab.texts(css("dialog :is(.eyebrow, h2)")) == ["You might have been", "Soren Wrack"]
  expect shows(tab, start) and not shows(tab, "footer")

  tab.scroll_by(role(:dialog), 0.0, 9999.0)
  expect shows(tab, "footer")
  tap(tab, ["Close", css("[aria-label^='Pia Highwater,']")])
  expect tab.texts(css("dialog h2")) == ["Pia Highwater"] and shows(tab, start)
}
