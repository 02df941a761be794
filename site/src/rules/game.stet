// A whole game of five generations. In each, the laws are sealed, then a newborn is drawn, and then
// that life is lived.
import json { Json }

import ./births
import ./charter
import ./choices { Choice }
import ./city { Era, Household }
import ./generation { Cohort, Generation, has_same_choices }
import ./laws { Law, Laws }
import ./life { Life }
import ./names
import ./outcome

// Until the phase is `living`, there's nowhere to keep who you are.
pub type Phase = drafting | sealed(Laws) | living(Life) | finished

pub type Move = seal(Laws) | draw(Household) | choose(Choice) | go_on
pub Move is Json

pub type Game {
  seed: Int,
  pub readonly era: Era,
  pub readonly newborns: Cohort,
  pub readonly phase: Phase,
  pub readonly past: List<Life>,
}
  // The game ends after five lives, one to each era.
  claim if @phase is :finished { @past.size == 5 } else { @past.size == Int(@era) }
  claim births.has_no_ties(@newborns)
  claim every who, birth in @newborns { birth.family_name == names.family_names[who] }
  // The generation that's lived is the one that was shown before the draw.
  claim if @phase is :living(life) {
    life.generation.era == @era
      and every who: Household { life.generation.citizens[who].birth == @newborns[who] }
  }
  // Each household's child starts where its last member ended.
  claim if @phase is not :finished and @past.last() is some(life) {
    elders = life.generation
    every who: Household {
      charter.is_heir(@newborns[who], elders.citizens[who], elders.laws, elders.era)
    }
  }

pub fn Game.new(seed: Int) -> Game {
  claim result.phase is :drafting and result.past.is_empty()

  Game { seed, era: :founding, newborns: births.founders(seed), phase: :drafting, past: [] }
}

// The laws that are in force.
pub fn Game.laws(self) -> Laws? {
  match @phase {
    :sealed(laws) => laws
    :living(life) => life.generation.laws
    :drafting | :finished => none
  }
}

pub fn Game.you(self) -> Household? {
  if @phase is :living(life) { life.you } else { none }
}

// Whether there's a last move, and it's neither a draw nor the choice that meets the dive.
pub fn Game.can_undo(self) -> Bool {
  match @phase {
    :drafting => not @past.is_empty()
    :living(life) => life.citizen().trade is not none and not life.generation.is_over()
    :sealed(_) | :finished => true
  }
}

// Returns false, and changes nothing, if this isn't the time for the move.
pub fn Game.play(edit self, move: Move) -> Bool {
  claim if not result { identical(self, old self) }

  // Laws are sealed before the draw, and the draw takes whoever the lot fell on.
  claim if move is :seal(laws) {
    result == (old @phase is :drafting) and (not result or @phase == :sealed(laws))
  }

  claim if move is :draw(who) {
    result == (old @phase is :sealed(_)) and (not result or @you() == who)
  }

  claim if result and move is :draw(who) {
    @phase is :living(life) and life.citizen().birth == @newborns[who]
  }

  // A choice is made exactly when it's open to you, and it's the one that you picked.
  claim if move is :choose(choice) {
    result == (old @phase is :living(life) and life.generation.is_open(choice))
  }

  claim if result and move is :choose(choice) {
    old @phase is :living(before)
      and @phase is :living(after)
      and has_same_choices(after.citizen(), choice.made_by(before.citizen()))
  }

  claim if old @you() is none and @you() is not none { move is :draw(_) }

  // Until that life is over, no move changes the laws, or who you are.
  spec is_life_over = old @phase is :living(life) and life.generation.is_over()
  claim if old @laws() is not none and not is_life_over { @laws() == old @laws() }
  claim if old @you() is not none and not is_life_over { @you() == old @you() }

  // A life joins the past only once it's over, as it was lived, and the past never changes.
  claim if move is :go_on { result == is_life_over }
  claim if result and move is :go_on {
    old @phase is :living(life) and @past == old @past + [life]
  } else {
    @past == old @past
  }

  // Only a seal leads to the draw, and nobody is you once you've gone on.
  claim if result { (@phase is :sealed(_)) == (move is :seal(_)) }
  claim if result and move is :go_on { @you() is none }

  // Every move can be undone, except the draw and the last choice of a life.
  claim if result {
    @can_undo() == (move is not :draw(_) and move is not :choose(:plan(_)))
  }

  match move {
    :seal(laws) => {
      if @phase is not :drafting { return false }
      @phase = :sealed(laws)
    }
    :draw(who) => {
      :sealed(laws) = @phase else return false
      @phase = :living(Life(who, Generation(laws, @era, @newborns)))
    }
    :choose(choice) => return if edit @phase is :living(life) { life.choose(choice) } else { false }
    :go_on => return @go_on()
  }

  true
}

fn Game.go_on(edit self) -> Bool {
  :living(life) = @phase else return false
  if not life.generation.is_over() { return false }

  @past.push(life)
  if Era.all.get(@past.size) is some(era) {
    @era = era
    @newborns = births.heirs(@seed, era, outcome.outcomes(life.generation))
    @phase = :drafting
  } else {
    @phase = :finished
  }

  true
}

// All that's saved of a game. It's played again from the start, so a record that was edited by hand
// still can't break a law.
pub type Record {
  pub readonly seed: Int,
  // Only `add` puts a move here, so the page's claims about `add` cover every move.
  pub readonly moves: List<Move> = [],
  // The laws that have been ticked since the last move, and not yet sealed.
  pub readonly amendments: List<Law> = [],
}

pub Record is Json

pub fn Record.new(seed: Int) -> Record {
  claim result.seed == seed and result.moves.is_empty()

  Record { seed }
}

pub fn Record.replay(self) -> Game {
  claim identical(result, played(@seed, @moves))

  var game = Game(@seed)
  for move in @moves { game = after_move(game, move) }

  game
}

fn after_move(take game: Game, move: Move) -> Game {
  _ = game.play(move)
  game
}

fn accepts(take game: Game, move: Move) -> Bool { game.play(move) }

spec fn played(seed: Int, moves: [Move]) -> Game {
  last = moves.last() else return Game(seed)
  after_move(played(seed, moves[..moves.size - 1]), last)
}

// `seen` is the game in which the player made the move. If another tab has changed it since, the
// move is refused.
pub fn Record.add(edit self, move: Move, seen: Record) -> Bool {
  spec is_as_seen = old @seed == seen.seed and old @moves == seen.moves
  claim result == (is_as_seen and accepts((old self).replay(), move))
  claim @seed == old @seed
  claim @moves == if result { old @moves + [move] } else { old @moves }
  claim @amendments == if result { [] } else { old @amendments }

  // A draw is kept exactly when the laws are sealed, and every replay then makes you that newborn.
  claim if is_as_seen and move is :draw(who) {
    result == ((old self).replay().phase is :sealed(_)) and (not result or @replay().you() == who)
  }

  if not @has_same_game(seen) { return false }
  if not accepts(@replay(), move) { return false }
  @moves.push(move)
  @amendments.clear()
  true
}

// Ticks a law, in place of any other on its subject.
pub fn Record.amend(edit self, law: Law, seen: Record) {
  claim @seed == old @seed and @moves == old @moves

  if not @has_same_game(seen) { return }
  @amendments.retain(other => other.subject != law.subject)
  @amendments.push(law)
}

fn Record.has_same_game(self, other: Record) -> Bool {
  @seed == other.seed and @moves == other.moves
}

// Takes back the last move, unless that's final or the game isn't the one that was `seen`.
pub fn Record.undo(edit self, seen: Record) -> Bool {
  spec before = (old self).replay()
  claim result == (old @seed == seen.seed and old @moves == seen.moves and before.can_undo())
  claim if not result { identical(self, old self) }
  claim @seed == old @seed

  // The record is cut at one move, and making that move again would bring back the very same game.
  claim if result {
    @moves.size < old @moves.size and @moves == (old @moves)[..@moves.size]
  }

  claim if result {
    move = (old @moves)[@moves.size]
    accepts(@replay(), move) and identical(after_move(@replay(), move), before)
  }

  // Unless the record was edited by hand, that move is all that goes.
  claim if result and ends_in_played(@seed, old @moves) { @moves.size == old @moves.size - 1 }

  // Only sealed laws are left ticked.
  claim if result {
    @amendments
      == if before.phase is :sealed(laws) { [laws.work, laws.housing, laws.shell] } else { [] }
  }

  // Nobody who has been drawn can get another lot or other laws, and no life that has met its dive
  // is changed.
  claim if before.you() is not none {
    @replay().you() == before.you() and @replay().laws() == before.laws()
  }

  claim @replay().ended_lives() == before.ended_lives()

  if not @has_same_game(seen) or not @replay().can_undo() { return false }

  at = @last_played() else panic("a new game has nothing to undo")
  proof one_move_back(played(@seed, @moves[..at]), @moves[at], before)
  @amendments = if @moves[at] is :seal(laws) { [laws.work, laws.housing, laws.shell] } else { [] }
  @moves.truncate(at)
  true
}

// Where the last move that counted is. A record that was edited by hand may end in refused ones.
fn Record.last_played(self) -> Int? {
  claim is_last_played(result, @seed, @moves)

  var game = Game(@seed), found: Int? = none
  for at, move in @moves {
    invariant identical(game, played(@seed, @moves[..at]))
    invariant is_last_played(found, @seed, @moves[..at])

    if game.play(move) { found = at }
  }

  found
}

spec fn is_last_played(found: Int?, seed: Int, moves: [Move]) -> Bool {
  at = found else return identical(played(seed, moves), Game(seed))
  0 <= at < moves.size
    and accepts(played(seed, moves[..at]), moves[at])
    and identical(after_move(played(seed, moves[..at]), moves[at]), played(seed, moves))
    and (at == moves.size - 1 or not ends_in_played(seed, moves))
}

// This holds after every move that `add` has kept.
spec fn ends_in_played(seed: Int, moves: [Move]) -> Bool {
  moves.last() is some(last) and accepts(played(seed, moves[..moves.size - 1]), last)
}

proof fn one_move_back(earlier: Game, move: Move, later: Game) {
  require accepts(earlier, move) and identical(after_move(earlier, move), later)
  require later.can_undo()
  claim if move is :seal(laws) {
    later.phase == :sealed(laws)
  } else {
    later.phase is not :sealed(_)
  }

  claim if later.you() is not none {
    earlier.you() == later.you() and earlier.laws() == later.laws()
  }

  claim earlier.ended_lives() == later.ended_lives()
}

spec fn Game.ended_lives(self) -> [Life] {
  if @phase is :living(life) and life.generation.is_over() { @past + [life] } else { @past }
}

// Removes a draw that couldn't be saved, if it's the last move.
pub fn Record.take_back(edit self, move: Move) {
  claim @seed == old @seed
  claim if (old @moves).last() == move {
    @moves + [move] == old @moves
  } else {
    @moves == old @moves
  }

  if @moves.last() == move { _ = @moves.pop() }
}
