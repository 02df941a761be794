import ./flood
import ./instinct
import ./samples { by_birth, by_lot, by_wealth }

fn live_by_instinct(edit game: Game) {
  while game.phase is :living(life) and instinct.preferred(life.generation) is some(choice) {
    expect game.play(:choose(choice))
  }
}

test "a player who chooses as their character would changes nothing for anyone" (
  seed: Int,
  laws: Laws,
  you: Household,
) {
  var game = Game(seed)
  expect game.play(:seal(laws)) and game.play(:draw(you))
  live_by_instinct(edit game)
  :living(life) = game.phase else panic("a life was drawn")
  expect life.generation == instinct.live_out(laws, :founding, game.newborns)
}

test "moves out of turn are refused" {
  var game = Game(7)
  expect not game.play(:draw(3)) and not game.play(:go_on)
  expect game.play(:seal(by_wealth))
  expect not game.play(:seal(by_lot)) and not game.play(:choose(:trade(:scraper)))
  expect game.play(:draw(23))
  expect not game.play(:draw(0)) and not game.play(:go_on)

  // A child of the Rim can't pay the fee.
  expect not game.play(:choose(:trade(:reader)))
  expect game.you() == 23 and game.laws() == by_wealth
}

test "five lives make a game" {
  var game = Game(7)
  for era in Era.all {
    expect game.era == era and game.play(:seal(by_lot)) and game.play(:draw(Int(era)))
    live_by_instinct(edit game)
    expect game.play(:go_on)
  }

  expect game.phase is :finished and not game.play(:seal(by_lot))
  expect game.past.map(life => life.you) == [0, 1, 2, 3, 4]
}

test "a record keeps only the moves that were allowed, and reads back" (moves: List<Move>) {
  var record = Record { seed: 7 }
  for move in moves { _ = record.add(move, copy record) }
  expect record.replay() == Record { seed: 7, moves }.replay()
  expect json.try_decode<Record>(json.encode(record)) == record
}

type Press = go_ahead(pick: u8) | undo | tick(Law) | stray(Move)

// Every move that the game would accept now.
fn open_moves(game: Game) -> List<Move> {
  match game.phase {
    :drafting => laws.all_laws().map(sealed => Move.seal(sealed))
    :sealed(_) => List.filled_by(24, who => Move.draw(who))
    :living(life) if life.generation.is_over() => [:go_on]
    :living(life) => {
      choices = life.generation.stage.choices().filter(choice => life.generation.is_open(choice))
      choices.map(choice => Move.choose(choice))
    }
    :finished => []
  }
}

test "undo agrees with a stack of earlier games, which a draw or a dive empties" (
  seed: Int,
  presses: List<Press>,
) {
  var record = Record(seed), game = Game(seed), earlier = List<Game>(), ticked = List<Law>()
  for press in presses {
    match press {
      :go_ahead(pick) => {
        // Each press makes up to three moves, or few runs would get past a dive.
        for _ in 0..=Int(pick) % 3 {
          moves = open_moves(game)
          if moves.is_empty() { break }
          move = moves[Int(pick) % moves.size]
          if move is :draw(_) | :choose(:plan(_)) { earlier.clear() } else { earlier.push(game) }
          expect game.play(move) and record.add(move, copy record)
          ticked.clear()
        }
      }
      :undo => {
        expect record.undo(copy record) == not earlier.is_empty()
        before = earlier.pop() else continue
        ticked = if game.phase is :sealed(laws) {
          [laws.work, laws.housing, laws.shell]
        } else {
          []
        }

        game = before
      }
      :tick(law) => {
        record.amend(law, copy record)
        ticked = copy record.amendments
      }
      :stray(move) => if not accepts(game, move) { record.moves.push(move) }
    }

    expect record.replay() == game and record.amendments == ticked
    expect game.can_undo() == not earlier.is_empty()
  }
}

test "undo is refused in any game but the one that was seen" {
  var record = Record { seed: 7, moves: [:seal(by_lot)] }
  for seen in [Record { ..record, seed: 8 }, Record { seed: 7, moves: [:seal(by_wealth)] }] {
    expect not record.undo(seen) and record.moves == [:seal(by_lot)]
  }
}

test "refused moves in an edited record don't open a way back past the draw, or use up a press" {
  var record = Record {
    seed: 7,
    moves: [:seal(by_lot), :draw(20), :seal(by_wealth), :choose(:trade(:scraper)), :go_on],
  }

  expect record.undo(copy record) and record.moves.size == 3
  expect not record.undo(copy record) and record.replay().you() == 20
}

// The page saved this. It's written out, so that it stays the same when the rules change.
const saved_game = concat([
  `{"seed":7,"moves":[`,
  `{"seal":{"work":"bloodlines","housing":"hearths","shell":"guilds"}},{"draw":20},`,
  `{"choose":{"trade":"scraper"}},{"choose":{"home":"rim"}},`,
  `{"choose":{"pursuit":"toil"}},{"choose":{"plan":"stay"}},"go_on",`,
  `{"seal":{"work":"purse","housing":"rooms","shell":"urn"}},{"draw":0},`,
  `{"choose":{"trade":"wright"}},{"choose":{"home":"rim"}},`,
  `{"choose":{"pursuit":"feast"}},{"choose":{"plan":"stay"}},"go_on",`,
  `{"seal":{"work":"fees","housing":"market","shell":"tickets"}},{"draw":23},`,
  `{"choose":{"trade":"diver"}},{"choose":{"home":"lanes"}},`,
  `{"choose":{"pursuit":"feast"}},{"choose":{"plan":"stay"}},"go_on",`,
  `{"seal":{"work":"purse","housing":"rooms","shell":"urn"}},{"draw":9},`,
  `{"choose":{"trade":"scraper"}},{"choose":{"home":"terraces"}},`,
  `{"choose":{"pursuit":"toil"}},{"choose":{"plan":"stay"}},"go_on",`,
  `{"seal":{"work":"bloodlines","housing":"hearths","shell":"guilds"}},{"draw":4},`,
  `{"choose":{"trade":"scraper"}},{"choose":{"home":"lanes"}},`,
  `{"choose":{"pursuit":"toil"}},{"choose":{"plan":"stay"}},"go_on"]}`,
])

test "a game that's already saved opens with all its moves, and the same people" {
  record = json.decode<Record>(saved_game)
  var game = Game(record.seed)
  for move in record.moves { expect game.play(move) }
  expect game.phase is :finished
  expect game.past.map(life => life.citizen().birth.name())
    == ["Vesna Winkle", "Cai Highwater", "Rafi Skerry", "Tamsin Limpet", "Hana Marlin"]
  expect game.past.map(life => outcome.tally(outcome.outcomes(life.generation)).drowned)
    == [3, 0, 0, 1, 5]
}

test "at each point of a saved game, undo goes back just as far as the last draw or dive" {
  moves = json.decode<Record>(saved_game).moves
  for made in 0..=moves.size {
    var record = Record { seed: 7, moves: copy moves[..made] }, presses = 0
    while record.undo(copy record) {
      presses += 1
      expect record.moves == moves[..made - presses]
    }

    // A generation is a seal, a draw, four choices and going on. The first has none before it.
    expect presses == if made < 2 { made } else { [1, 2, 0, 1, 2, 3, 0][made % 7] }
  }
}

test "the example in README.md has the same options and odds, whoever the lot falls on" (
  seed: Int,
  you: Household,
) {
  var game = Game(seed)
  expect game.play(:seal(by_birth)) and game.play(:draw(you))
  for choice in [Choice.trade(:scraper), :home(:rim), :pursuit(:toil)] {
    expect game.play(:choose(choice))
  }

  :living(life) = game.phase else panic("a life was drawn")
  expect life.generation.bar(you, :plan(:climb)) == :law(:guilds, :no_guild)
  expect flood.risk(by_birth, :founding, life.citizen(), :stay)
    == if life.citizen().birth.is_frail { 5 } else { 3 }
  expect game.play(:choose(:plan(:stay)))
}
