import ../rules/outcome { most_fortune }

test "a generation's totals are the plain averages to one decimal, whatever its fortunes" {
  for sum in 0..=24 * most_fortune {
    tally = Tally { fortune: sum, worst_off_fortune: sum, drowned: 2 }
    expect Total.all.map(total => total.real(tally))
      == [(F64(sum) / 24.0).to_fixed(1), (F64(sum) / 6.0).to_fixed(1), "2"]
  }
}
