import test_tabs { BrowserTab, css, wait }

import ../playing { resume, seed, two_lives, vesnas_life }
import ../rules/births
import ../rules/game { Move }
import ../rules/generation { Generation }
import ../rules/laws { Laws, Subject }
import ../rules/samples { by_birth, by_lot }

with test_tabs

// These are the choices that Vesna Winkle would have made by herself.
const lived: List<Move> = vesnas_life(by_birth)

fn expected_trials() -> List<Trial> {
  trials.all_trials(Life(20, Generation(by_birth, :founding, births.founders(seed))))
}

test "your own laws are ranked, and replay as they were lived" {
  tab = resume(lived)
  all = expected_trials()
  yours = all.first_where(trial => trial.laws == by_birth) else panic("every set is tried")
  averages = all.map(trial => trial.tally.fortune).sorted().reversed()
  floors = all.map(trial => trial.tally.worst_off_fortune).sorted().reversed()
  ranks = [averages.find(yours.tally.fortune), floors.find(yours.tally.worst_off_fortune)]
  expect tab.texts(css(".verdict b")) == ranks.filter_map(found => found.map(at => ordinal(at + 1)))
  expect tab.texts(css(".comparison dd")) == tab.texts(css(".others .figures dd"))
  expect tab.is_visible("Under these, Vesna would have drowned, with a fortune of 1.")
}

test "the buttons and the dots each show another set of laws" {
  tab = resume(lived)
  all = expected_trials()
  tab.click("Best for the worst off")
  highest = all.map(trial => trial.tally.worst_off_fortune).max() else 0
  expect tab.texts(css(".comparison dd"))[1] == (F64(highest) / 6.0).to_fixed(1)

  box = tab.bounding_box(css("#chart"))
  chart = Chart(all, box.width, box.height)
  poorest = all.min_by(trial => trial.tally.fortune) else panic("there are trials")
  dot = chart.dot(poorest)
  tab.point_at(css("#chart"), dot.x, dot.y)
  tab.pointer_down()
  tab.pointer_up()
  expect tab.texts(css(".comparison li"))
    == Subject.all.map(subject => Text(poorest.laws.on(subject).title))

  yours = chart.dot(all.first_where(trial => trial.laws == by_birth) else poorest)
  expect tab.color_at(css("#chart"), yours.x, yours.y).r == 0xa5
  expect tab.color_at(css("#chart"), dot.x, dot.y).a > 100
}

test "the arrow keys go from dot to dot, and stop at the ends" {
  tab = resume(lived)
  tab.click("Best on average")
  best = tab.texts(css(".comparison li"))
  tab.press_in(css("#chart"), "right")
  expect tab.texts(css(".comparison li")) == best
  tab.press_in(css("#chart"), "left")
  expect tab.texts(css(".comparison li")) != best
}

fn trials_after(moves: [Move]) -> List<Trial> {
  :living(life) = playing.record_of(copy moves).replay().phase else panic("a life was drawn")
  trials.all_trials(life)
}

// The pixel that's nearest to these laws' dot, since a browser gives a click in whole pixels.
fn dot_of(tab: BrowserTab, all: [Trial], set: Laws) -> Point {
  box = tab.bounding_box(css("#chart"))
  trial = all.first_where(trial => trial.laws == set) else panic("every set is tried")
  dot = Chart(all, box.width, box.height).dot(trial)
  Point { x: (box.x + dot.x).round() - box.x, y: (box.y + dot.y).round() - box.y }
}

fn click_at(tab: BrowserTab, at: Point) {
  tab.point_at(css("#chart"), at.x, at.y)
  tab.pointer_down()
  tab.pointer_up()
}

// The laws on show, and then anything that's said of their dot.
fn on_show(tab: BrowserTab) -> List<Text> {
  tab.texts(css(".comparison :is(li, .sharing:not(:empty))"))
}

test "a click on your dot shows your laws first, and takes turns with the set that ties" {
  sealed = Laws { work: :bloodlines, housing: :stilts, shell: :need }
  tab = resume(vesnas_life(sealed))
  dot = dot_of(tab, trials_after(vesnas_life(sealed)), sealed)
  mine: List<Text> = [
    "Bloodlines",
    "Stilt Levy",
    "Weakest First",
    "1 of 2 sets of laws on this dot",
  ]
  expect tab.texts(css(".comparison dd"))[..2] == ["14.6", "9.0"] and on_show(tab) == mine
  click_at(tab, dot)
  expect on_show(tab)
    == ["Bloodlines", "Stilt Levy", "Places by Lot", "2 of 2 sets of laws on this dot"]
  click_at(tab, dot)
  expect on_show(tab) == mine
  tab.click("Best on average")
  click_at(tab, dot)
  expect on_show(tab) == mine
}

test "taps go round the three sets on a dot in the ballot's order" {
  tab = resume(two_lives())
  all = trials_after(two_lives())
  dot = dot_of(tab, all, Laws { work: :purse, housing: :hearths, shell: :tickets })
  for (shell, turn) in [
    ("Paid Places", 1), ("Places by Lot", 2), ("Weakest First", 3), ("Paid Places", 1),
  ] {
    tab.finger_down(css("#chart"), dot.x, dot.y)
    tab.finger_up()
    expect on_show(tab)
      == ["Common Purse", "Old Hearths", shell, "{turn} of 3 sets of laws on this dot"]
    expect tab.texts(css(".comparison dd"))[..2] == ["18.5", "13.0"]
  }
}

// The sets on each dot, as the rule words it: yours first, and the rest in the ballot's order.
fn sets_by_dot(all: [Trial], yours: Laws) -> List<List<Laws>> {
  var dots = Map<(Int, Int), List<Laws>>()
  for set in [yours] + laws.all_laws().filter(set => set != yours) {
    trial = all.first_where(trial => trial.laws == set) else panic("every set is tried")
    dots.get_or_insert((trial.tally.fortune, trial.tally.worst_off_fortune), []).push(set)
  }

  dots.values()
}

// What should be on show for one of a dot's sets.
fn described(sets: [Laws], turn: Int) -> List<Text> {
  var words = Subject.all.map(subject => Text(sets[turn].on(subject).title))
  if sets.size > 1 {
    words.push("{turn + 1} of {sets.size} sets of laws on this dot")
  }

  words
}

test "clicks alone reach all 64 sets, and go round each dot in order, even on a phone" {
  set_time_limit(6m)
  all = trials_after(two_lives())
  dots = sets_by_dot(all, by_lot)
  expect dots.size == 47 and dots.sum(sets => sets.size) == 64
  for width in [320, 1280] {
    tab = resume(two_lives())
    tab.resize(width, 800)

    // Your own dot comes last, since the chart opens on it.
    for sets in reverse dots {
      for clicks in 0..=sets.size {
        click_at(tab, dot_of(tab, all, sets[0]))
        expect on_show(tab) == described(sets, clicks % sets.size)
      }
    }

    tab.close()
  }
}

test "the arrow keys reach all 64 sets, and they and the buttons say when a dot is shared" {
  set_time_limit(120s)
  every_set = sets_by_dot(trials_after(two_lives()), by_lot)
    .flat_map(sets => List.filled_by(sets.size, turn => described(sets, turn)))
  tab = resume(two_lives())
  for button in ["Best for the worst off", "Best on average", "Yours"] {
    tab.click(button)
    expect every_set.has(on_show(tab))
  }

  for _ in 0..64 { tab.press_in(css("#chart"), "left") }
  var reached = List<List<Text>>()
  for _ in 0..64 {
    reached.push(on_show(tab))
    tab.press("right")
  }

  expect reached.sorted() == every_set.sorted()
}

test "the chart is painted again when the window is narrowed, with no click" {
  tab = resume(lived)
  for width in [1280, 390] {
    tab.resize(width, 800)
    wait(1s)
    yours = dot_of(tab, expected_trials(), by_birth)
    expect tab.color_at(css("#chart"), yours.x, yours.y).r == 0xa5
    expect tab.attribute(css("#chart"), "width")
      == "{tab.bounding_box(css("#chart")).width.round()}"
  }
}
