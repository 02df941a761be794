import test_tabs { css }

import ../playing { resume }
import ../rules/samples { by_birth }

with test_tabs

test "on a small phone, the wax seal leaves the heading below it clear" {
  tab = resume([:seal(by_birth)])
  tab.resize(320, 700)
  heading = tab.bounding_box(css("h3", text: "One of these will be you"))
  expect not heading.overlaps(tab.bounding_box(css(".wax")))
}

test "at any width, the wax seal keeps off every word and face" {
  tab = resume([:seal(by_birth)])
  for width in [320, 340, 360, 390, 481, 720, 833, 1280, 1920] {
    tab.resize(width, 800)

    // The seal is round, and its tilt makes its box nearly a fifth wider than it is.
    seal = tab.bounding_box(css(".wax"))
    (x, y, radius) = (seal.x + seal.width / 2.0, seal.y + seal.height / 2.0, seal.width / 2.36)
    for box in tab.bounding_boxes(css("main :is(h2, h3, li), main section p")) {
      across = x - x.clamp(box.x, box.x + box.width)
      down = y - y.clamp(box.y, box.y + box.height)
      expect across.hypot(down) > radius
    }
  }
}
