test "only what happened in no rehearsal or in all is 0% or 100%" {
  expect [0, 1, 2, 7, 8, 250, 497, 498, 499, 500].map(times => chance(times, 500))
    == ["0%", "1%", "1%", "1%", "2%", "50%", "99%", "99%", "99%", "100%"]
  expect [1, 11_999].map(times => chance(times, 12_000)) == ["1%", "99%"]
}

test "the drawing's words give the chance of each fortune, with the drowned apart" {
  spread = [Endings { drowned: 1 }, Endings {}, Endings { lived: 5, drowned: 2 }]
  expect describe(spread)
    == "The chance of each fortune. Lived: 63% with 2. Drowned: 13% with 0, 25% with 2."
  expect describe([Endings { lived: 3 }]).ends_with("Lived: 100% with 0. Drowned: nobody.")
}
