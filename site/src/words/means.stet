// Averages as they're shown. A Mean is rounded in whole numbers, so that a change is exactly the
// difference between two of them.

// A mean, to one decimal.
pub data Mean { tenths: Int }

// A half is rounded up.
pub fn Mean.new(sum: Int, count: Int) -> Mean {
  require sum >= 0 and count > 0
  claim -count < 2 * (result.tenths * count - 10 * sum) <= count

  Mean { tenths: (20 * sum + count) / (2 * count) }
}

pub fn Mean.text(self) -> Text { "{@tenths / 10}.{@tenths % 10}" }

pub fn Mean.change_from(self, held: Mean) -> Text {
  sign = if @tenths > held.tenths { "+" } else if @tenths < held.tenths { "−" } else { "" }
  sign + Mean { tenths: (@tenths - held.tenths).abs() }.text()
}

// The book's two averages don't round as a Mean does. They go by way of a float, which may fall
// just short of a half, so 15.95 is shown as 15.9. README.md has that among its limits.
pub fn book_average(fortunes: [Int]) -> Text {
  (F64(fortunes.sum()) / F64(max(fortunes.size, 1))).to_fixed(1)
}
