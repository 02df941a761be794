import test_tabs { css }

import ../playing { by_birth, resume }

with test_tabs

test "on a small phone, the wax seal leaves the heading below it clear" {
  tab = resume([:seal(by_birth)])
  tab.resize(320, 700)
  heading = tab.bounding_box(css("h3", text: "One of these will be you"))
  expect not heading.overlaps(tab.bounding_box(css(".wax")))
}
