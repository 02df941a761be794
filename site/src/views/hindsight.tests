import test_tabs { css }

import ../playing { by_birth, resume, seed }
import ../rules/births
import ../rules/game { Move }
import ../rules/generation { Generation }
import ../rules/laws { Subject }

with test_tabs

// These are the choices that Vesna Winkle would have made by herself.
const lived: List<Move> = [
  :seal(by_birth),
  :draw(20),
  :choose(:trade(:scraper)),
  :choose(:home(:rim)),
  :choose(:pursuit(:toil)),
  :choose(:plan(:stay)),
]

fn expected_trials() -> List<Trial> {
  trials.all_trials(Life(20, Generation(by_birth, :founding, births.founders(seed))))
}

test "your own laws are ranked, and replay as they were lived" {
  tab = resume(lived)
  all = expected_trials()
  yours = all.first_where(trial => trial.laws == by_birth) else panic("every set is tried")
  averages = all.map(trial => trial.tally.fortune).sorted().reversed()
  floors = all.map(trial => trial.tally.worst_off_fortune).sorted().reversed()
  ranks = [averages.find(yours.tally.fortune), floors.find(yours.tally.worst_off_fortune)]
  expect tab.texts(css(".verdict b")) == ranks.filter_map(found => found.map(at => ordinal(at + 1)))
  expect tab.texts(css(".comparison dd")) == tab.texts(css(".others .figures dd"))
  expect tab.is_visible("Under these, Vesna would have drowned, with a fortune of 1.")
}

test "the buttons and the dots each show another set of laws" {
  tab = resume(lived)
  all = expected_trials()
  tab.click("Best for the worst off")
  highest = all.map(trial => trial.tally.worst_off_fortune).max() else 0
  expect tab.texts(css(".comparison dd"))[1] == (F64(highest) / 6.0).to_fixed(1)

  box = tab.bounding_box(css("#chart"))
  chart = Chart(all, box.width, box.height)
  poorest = all.min_by(trial => trial.tally.fortune) else panic("there are trials")
  dot = chart.dot(poorest)
  tab.point_at(css("#chart"), dot.x, dot.y)
  tab.pointer_down()
  tab.pointer_up()
  expect tab.texts(css(".comparison li"))
    == Subject.all.map(subject => Text(poorest.laws.on(subject).title))

  yours = chart.dot(all.first_where(trial => trial.laws == by_birth) else poorest)
  expect tab.color_at(css("#chart"), yours.x, yours.y).r == 0xa5
  expect tab.color_at(css("#chart"), dot.x, dot.y).a > 100
}

test "the arrow keys go from dot to dot, and stop at the ends" {
  tab = resume(lived)
  tab.click("Best on average")
  best = tab.texts(css(".comparison li"))
  tab.press_in(css("#chart"), "right")
  expect tab.texts(css(".comparison li")) == best
  tab.press_in(css("#chart"), "left")
  expect tab.texts(css(".comparison li")) != best
}
