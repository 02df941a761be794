import ./city { cohort_size }
import ./lines
import ./people { Citizen }
import ./samples { by_lot }

test "every draft meets the same deals" (seed: Int, one: Laws, other: Laws, number: u8) {
  born = births.founders(seed)
  dealt = [one, other].map(laws => rehearse(Proposal(laws, :founding, born), number).citizens)
  expect dealt[0].map(citizen => citizen.birth) == dealt[1].map(citizen => citizen.birth)
}

test "a deal has the same rolls and lots as a real generation" (seed: Int, number: u8) {
  real = births.founders(seed)
  dealt = deal(real, number)
  expect dealt.map(birth => birth.roll).sorted() == real.map(birth => birth.roll).sorted()
  expect dealt.map(birth => birth.tie_lot).sorted() == real.map(birth => birth.tie_lot).sorted()
  expect dealt.map(birth => birth.rescue_lot).sorted()
    == real.map(birth => birth.rescue_lot).sorted()
}

test "the 500 deals all differ, and favor nobody in line, in the dive or in the rescue" {
  born = births.founders(7)
  deals = List.filled_by(500, number => deal(born, number))
  queues = deals.map(dealt => lines.line_up(dealt.map(birth => Citizen(birth)), by_lot, :youth))
  expect Set.of(queues).size == 500

  // These bounds are four standard deviations from a half, and then from an eighth.
  for who in 0..cohort_size {
    is_early = queues.map(line => line[..12].has(who))
    is_sunk = deals.map(dealt => dealt[who].roll < 3)
    is_saved = deals.map(dealt => dealt[who].rescue_lot < 12)
    for luck in [is_early, is_sunk, is_saved] { expect 205 <= luck.count(it => it) <= 295 }

    all_three = List.filled_by(500, at => is_early[at] and is_sunk[at] and is_saved[at])
    expect 33 <= all_three.count(it => it) <= 92
  }
}
