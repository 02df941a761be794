import test_tabs { BrowserTab, css, wait }

import ../playing { laws_of_birth, resume, seed, tick }
import ../rules/births
import ../rules/rehearsals { Proposal }
import ../rules/samples { by_birth }

with test_tabs

fn spread_color(tab: BrowserTab, x: F64, y: F64) -> Text {
  color = tab.color_at(css("#spread"), x, y)
  if color.a == 0 { "none" } else { "#{color.r.hex(2)}{color.g.hex(2)}{color.b.hex(2)}" }
}

test "each bar is as long as its chance, and the drowned hang below the water, at any width" {
  set_time_limit(120s)
  tab = resume([])
  tick(tab, laws_of_birth)
  drawn = Forecast(Proposal(by_birth, :founding, births.founders(seed))).spread
  expect tab.attribute(css("#spread"), "aria-label") == estimates.describe(drawn)
  for width in [1280, 320] {
    tab.resize(width, 640)
    wait(1s)
    box = tab.bounding_box(css("#spread"))
    plot = Plot(drawn, box.width, box.height)
    for fortune, endings in drawn {
      x = plot.x(F64(fortune))
      (top, foot) = (plot.y(F64(endings.lived) / 120.0), plot.y(F64(-endings.drowned) / 120.0))
      expect spread_color(tab, x, top - 2.0) != lived_color
      expect spread_color(tab, x, foot + 2.0) != drowned_color
      if endings.lived >= 120 { expect spread_color(tab, x, top + 2.0) == lived_color }
      if endings.drowned >= 120 { expect spread_color(tab, x, foot - 2.0) == drowned_color }
    }
  }
}

test "a tick wipes the last draft's drawing at once" {
  tab = resume([])
  tick(tab, laws_of_birth)
  waterline = tab.bounding_box(css("#spread")).height - 46.0
  expect spread_color(tab, 300.0, waterline) != "none"
  tab.click("Weakest First")
  expect spread_color(tab, 300.0, waterline) == "none"
  expect tab.attribute(css("#spread"), "aria-label") == "Rehearsing…"
  wait(1s)
  expect spread_color(tab, 300.0, waterline) != "none"
}
