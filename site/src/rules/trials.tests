import ./births
import ./generation { Generation }
import ./samples { by_lot }

fn scored(fortune: Int, worst_off_fortune: Int) -> Trial {
  tally = Tally { fortune, worst_off_fortune, drowned: 0 }
  Trial { laws: by_lot, tally, your_fortune: 0, your_fate: :lived }
}

test "ties share a rank, and are broken by the other measure for the best" {
  trials = [scored(300, 40), scored(300, 50), scored(280, 60)]
  expect trials.map(one => rank(trials, one, :average)) == [1, 1, 3]
  expect trials.map(one => rank(trials, one, :worst_off)) == [3, 2, 1]
  expect best(trials, :average) == trials[1] and best(trials, :worst_off) == trials[2]
}

// Otherwise there'd be nothing for a lawmaker to weigh.
test "the best laws on average usually aren't the best for the worst off" {
  var conflicts = 0
  for seed in 0..6 {
    trials = all_trials(Life(0, Generation(by_lot, :founding, births.founders(seed))))
    if best(trials, :average)?.laws != best(trials, :worst_off)?.laws { conflicts += 1 }
  }

  expect conflicts >= 4
}
