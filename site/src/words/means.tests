test "a mean has one decimal" {
  expect [0, 24, 25, 4974, 4975, 12_500].map(sum => Mean(sum, 500).text())
    == ["0.0", "0.0", "0.1", "9.9", "10.0", "25.0"]
}

test "a change is the signed difference between the figures as they're shown" {
  // 1.04 and 1.06 are shown as 1.0 and 1.1, but 0.96 and 1.04 are both shown as 1.0.
  expect Mean(106, 100).change_from(Mean(104, 100)) == "+0.1"
  expect Mean(104, 100).change_from(Mean(106, 100)) == "−0.1"
  expect Mean(96, 100).change_from(Mean(104, 100)) == "0.0"
  expect Mean(3, 1).change_from(Mean(154, 10)) == "−12.4"
}

test "the book shows 15.95 as 15.9, where a mean would be 16.0" {
  fortunes = List.filled(114, 16) + List.filled(6, 15)
  expect book_average(fortunes) == "15.9" and Mean(fortunes.sum(), 120).text() == "16.0"
}
