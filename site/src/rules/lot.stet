// The only two uses of chance. The seed settles who is born, and has no say in which one is you.
import ./game { Game, Move }
import ./laws

pub fn new_seed() -> Int { Random.below(1_000_000_000) }

pub fn draw_lot(game: Game) -> Move? {
  // No number is asked for until the laws are sealed, and then each newborn has exactly one.
  claim before Random.below(count) { game.phase is :sealed(_) and count == game.newborns.size }
  claim (result is not none) == (game.phase is :sealed(_))

  // The first number stands, as it is.
  claim Random.below.calls.size <= 1
  claim if result is some(move) {
    move is :draw(who) and any Random.below(_) returned number { number == who }
  }

  if game.phase is not :sealed(_) { return none }
  :draw(Random.below(game.newborns.size))
}

test "every newborn is drawn about as often as any other" {
  var game = Game(1)
  expect draw_lot(game) is none
  expect game.play(:seal(laws.all_laws()[0]))

  var draws = List.filled(24, 0)
  for _ in 0..24_000 {
    if draw_lot(game) is some(:draw(who)) { draws[who] += 1 }
  }

  // That's five standard deviations either way.
  expect draws.all(count => 845 < count < 1155)
}
