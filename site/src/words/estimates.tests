test "only what happened in no rehearsal or in all is 0% or 100%" {
  expect [0, 1, 2, 7, 8, 250, 497, 498, 499, 500].map(times => chance(times, 500))
    == ["0%", "1%", "1%", "1%", "2%", "50%", "99%", "99%", "99%", "100%"]
  expect [1, 11_999].map(times => chance(times, 12_000)) == ["1%", "99%"]
}

test "a mean has one decimal" {
  expect [0, 24, 25, 4974, 4975, 12_500].map(sum => Mean(sum, 500).text())
    == ["0.0", "0.0", "0.1", "9.9", "10.0", "25.0"]
}

test "a change is the signed difference between the figures as they're shown" {
  // 1.04 and 1.06 are shown as 1.0 and 1.1, but 0.96 and 1.04 are both shown as 1.0.
  expect Mean(106, 100).change_from(Mean(104, 100)) == "+0.1"
  expect Mean(104, 100).change_from(Mean(106, 100)) == "−0.1"
  expect Mean(96, 100).change_from(Mean(104, 100)) == "0.0"
  expect Mean(3, 1).change_from(Mean(154, 10)) == "−12.4"
}

test "the drawing's words give the chance of each fortune, with the drowned apart" {
  spread = [Endings { drowned: 1 }, Endings {}, Endings { lived: 5, drowned: 2 }]
  expect describe(spread)
    == "The chance of each fortune. Lived: 63% with 2. Drowned: 13% with 0, 25% with 2."
  expect describe([Endings { lived: 3 }]).ends_with("Lived: 100% with 0. Drowned: nobody.")
}
