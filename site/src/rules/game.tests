import ./instinct
import ./samples { by_lot, by_wealth }

fn live_by_instinct(edit game: Game) {
  while game.phase is :living(life) and instinct.preferred(life.generation) is some(choice) {
    expect game.play(:choose(choice))
  }
}

test "a player who chooses as their character would changes nothing for anyone" (
  seed: Int,
  laws: Laws,
  you: Household,
) {
  var game = Game(seed)
  expect game.play(:seal(laws)) and game.play(:draw(you))
  live_by_instinct(edit game)
  :living(life) = game.phase else panic("a life was drawn")
  expect life.generation == instinct.live_out(laws, :founding, game.newborns)
}

test "moves out of turn are refused" {
  var game = Game(7)
  expect not game.play(:draw(3)) and not game.play(:go_on)
  expect game.play(:seal(by_wealth))
  expect not game.play(:seal(by_lot)) and not game.play(:choose(:trade(:scraper)))
  expect game.play(:draw(23))
  expect not game.play(:draw(0)) and not game.play(:go_on)

  // A child of the Rim can't pay the fee.
  expect not game.play(:choose(:trade(:reader)))
  expect game.you() == 23 and game.laws() == by_wealth
}

test "five lives make a game" {
  var game = Game(7)
  for era in Era.all {
    expect game.era == era and game.play(:seal(by_lot)) and game.play(:draw(Int(era)))
    live_by_instinct(edit game)
    expect game.play(:go_on)
  }

  expect game.phase is :finished and not game.play(:seal(by_lot))
  expect game.past.map(life => life.you) == [0, 1, 2, 3, 4]
}

test "a record keeps only the moves that were allowed, and reads back" (moves: List<Move>) {
  var record = Record { seed: 7 }
  for move in moves { _ = record.add(move, copy record) }
  expect record.replay() == Record { seed: 7, moves }.replay()
  expect json.try_decode<Record>(json.encode(record)) == record
}

// The page saved this. It's written out, so that it stays the same when the rules change.
const saved_game = concat([
  `{"seed":7,"moves":[`,
  `{"seal":{"work":"bloodlines","housing":"hearths","shell":"guilds"}},{"draw":20},`,
  `{"choose":{"trade":"scraper"}},{"choose":{"home":"rim"}},`,
  `{"choose":{"pursuit":"toil"}},{"choose":{"plan":"stay"}},"go_on",`,
  `{"seal":{"work":"purse","housing":"rooms","shell":"urn"}},{"draw":0},`,
  `{"choose":{"trade":"wright"}},{"choose":{"home":"rim"}},`,
  `{"choose":{"pursuit":"feast"}},{"choose":{"plan":"stay"}},"go_on",`,
  `{"seal":{"work":"fees","housing":"market","shell":"tickets"}},{"draw":23},`,
  `{"choose":{"trade":"diver"}},{"choose":{"home":"lanes"}},`,
  `{"choose":{"pursuit":"feast"}},{"choose":{"plan":"stay"}},"go_on",`,
  `{"seal":{"work":"purse","housing":"rooms","shell":"urn"}},{"draw":9},`,
  `{"choose":{"trade":"scraper"}},{"choose":{"home":"terraces"}},`,
  `{"choose":{"pursuit":"toil"}},{"choose":{"plan":"stay"}},"go_on",`,
  `{"seal":{"work":"bloodlines","housing":"hearths","shell":"guilds"}},{"draw":4},`,
  `{"choose":{"trade":"scraper"}},{"choose":{"home":"lanes"}},`,
  `{"choose":{"pursuit":"toil"}},{"choose":{"plan":"stay"}},"go_on"]}`,
])

test "a game that's already saved opens with all its moves, and the same people" {
  record = json.decode<Record>(saved_game)
  var game = Game(record.seed)
  for move in record.moves { expect game.play(move) }
  expect game.phase is :finished
  expect game.past.map(life => life.citizen().birth.name())
    == ["Vesna Winkle", "Cai Highwater", "Rafi Skerry", "Tamsin Limpet", "Hana Marlin"]
  expect game.past.map(life => outcome.tally(outcome.outcomes(life.generation)).drowned)
    == [3, 0, 0, 1, 5]
}
