import test_tabs { BrowserTab, css }

import ../playing { are_about, laws_of_birth, laws_of_lot, resume, tick }
import ../rules/samples

with test_tabs

fn column(tab: BrowserTab, number: Int) -> List<Text> {
  tab.texts(css(".births tbody tr > :nth-child({number})"))
}

test "under the laws of birth, the street of your birth settles much" {
  tab = resume([])
  tick(tab, laws_of_birth[..2])
  expect tab.count(css(".births")) == 0

  tick(tab, laws_of_birth[2..])
  expect tab.has_text(css(".foresight"), "These are estimates, for people who follow instinct.")
  expect tab.texts(css(".births thead th"))
    == ["Born", "How many", "Fortune", "Guild", "Dry street", "Drowning"]
  expect column(tab, 1) == ["the Crown", "the Terraces", "the Lanes", "the Rim", "weak lungs"]
  expect column(tab, 2) == ["3", "5", "7", "9", "4"]
  expect are_about(column(tab, 3), [25.4, 21.4, 15.4, 7.7, 6.0])
  expect column(tab, 4) == ["100%", "100%", "57%", "0%", "0%"]
  expect column(tab, 5) == ["100%", "100%", "0%", "0%", "0%"]
  expect are_about(column(tab, 6), [4.0, 3.0, 11.0, 44.0, 54.0], margin: 8.0)
}

test "under the laws of lot, every birth has a third of a chance of a dry street" {
  tab = resume([])
  tick(tab, laws_of_birth)
  tab.click("Rooms by Lot")
  expect every number in 3..=6 { column(tab, number) == List.filled(5, Text(pending)) }
  tick(tab, laws_of_lot)
  expect are_about(column(tab, 5), List.filled(5, 33.0), margin: 8.0)
}

test "a street where nobody is born has no row" {
  born = samples.cohort((who, edit birth) => {
    if who == 3 { birth.street = :terraces }
    birth.is_frail = who is 3 | 4
  })

  expect groups_of(born).map(group => (group.born, group.members.size))
    == [("the Terraces", 1), ("the Rim", 23), ("weak lungs", 2)]
}
