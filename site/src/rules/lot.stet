// The only two uses of chance. The seed settles who is born, and has no say in which one is you.
import ./city { Household }
import ./game { Game, Move }

pub fn new_seed() -> Int { Random.below(1_000_000_000) }

// A lot that has fallen can't be copied or dropped, so no code can throw one away and draw again.
pub unique type Lot { pub readonly who: Household } must finish

pub fn Lot.into_move(take self) -> Move {
  claim result == :draw(@who)

  Lot { who } = take self
  :draw(who)
}

pub fn draw_lot(game: Game) -> Lot? {
  // No number is asked for until the laws are sealed, and then each newborn has exactly one.
  claim before Random.below(count) { game.phase is :sealed(_) and count == game.newborns.size }
  claim (result is not none) == (game.phase is :sealed(_))

  // The first number stands, as it is.
  claim Random.below.calls.size <= 1
  claim if result is some(lot) {
    any Random.below(_) returned number { number == lot.who }
  }

  if game.phase is not :sealed(_) { return none }
  Lot { who: Random.below(game.newborns.size) }
}
