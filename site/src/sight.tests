// What can be seen after a press, without scrolling.
import json
import test_tabs { BrowserTab, css, wait }

import ./playing { by_birth, record_of, resume_on_phone, tap, vesnas_life }

with test_tabs

// Whether all of this is on the screen, and under neither the warning nor the bar.
fn is_in_sight(tab: BrowserTab, target: Str, height: Int) -> Bool {
  box = tab.bounding_box(target)
  covers = [css(".unsaved"), css(".actions")].filter(it => it != target and tab.is_visible(it))
  -0.5 <= box.y
    and box.y + box.height <= F64(height) + 0.5
    and not covers.any(cover => tab.bounding_box(cover).overlaps(box))
}

fn scroll_to_foot(tab: BrowserTab) { tab.scroll_by(css("html"), 0.0, 9999.0) }

test "on a short screen, the heading and Undo are in sight after “Next generation” and a seal" {
  set_time_limit(120s)
  (width, height) = each((740, 360), (640, 320), (320, 553))
  tab = resume_on_phone(vesnas_life(by_birth), width, height)
  for (button, heading) in [
    ("Next generation", "Amend the laws"),
    ("Seal the laws", "The laws are sealed"),
    ("Undo", "Amend the laws"),
  ] {
    tap(tab, [button])
    expect is_in_sight(tab, css("h2", text: heading), height) and is_in_sight(tab, "Undo", height)
  }
}

test "on a short screen, the warning covers neither Undo nor the question" {
  set_time_limit(120s)
  (width, height) = each((375, 553), (640, 320))
  tab = resume_on_phone([], width, height)
  tab.store(:unsent, "turtle", none)
  tab.store(:local, "turtle", json.encode(record_of(copy vesnas_life(by_birth)[..2])))
  tab.reload()
  tab.set_storage_full(true)
  for title in ["Become a barnacle scraper", "Live on the Rim", "Keep an open table"] {
    scroll_to_foot(tab)
    tap(tab, [css(".offer strong", text: title)])
    for target in [css(".unsaved"), css(".undo"), css("#question")] {
      expect is_in_sight(tab, target, height)
    }

    expect not tab.bounding_box("Undo").overlaps(tab.bounding_box(css("#question")))
  }
}
