import ./laws

fn drawn(game: Game) -> Move? {
  lot = try draw_lot(game)
  lot.into_move()
}

test "every newborn is drawn about as often as any other" {
  var game = Game(1)
  expect drawn(game) is none
  expect game.play(:seal(laws.all_laws()[0]))

  var draws = List.filled(24, 0)
  for _ in 0..24_000 {
    if drawn(game) is some(:draw(who)) { draws[who] += 1 }
  }

  // That's five standard deviations either way.
  expect draws.all(count => 845 < count < 1155)
}
