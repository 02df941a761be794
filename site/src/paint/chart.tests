import ../rules/laws { all_laws }
import ../rules/outcome

test "a dot is as far along each axis as its figure is" {
  laws = all_laws()[0]
  trials = [(336, 36), (360, 54), (384, 60)].map(((fortune, worst_off_fortune)) => Trial {
    laws,
    tally: outcome.Tally { fortune, worst_off_fortune, drowned: 0 },
    your_fortune: 0,
    your_fate: :lived,
  })

  // The averages are 14, 15 and 16, and the worst off have 6, 9 and 10.
  chart = Chart(trials, 476.0, 276.0)
  expect trials.map(trial => chart.dot(trial))
    == [Point { x: 52.0, y: 230.0 }, Point { x: 252.0, y: 80.0 }, Point { x: 452.0, y: 30.0 }]
  expect chart.nearest(trials, Point { x: 240.0, y: 100.0 }) == trials[1]
}
