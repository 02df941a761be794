import ./playing { record_of }
import ./rules/choices { Stage }
import ./rules/game { Move }
import ./rules/laws

test "the longest game takes no more room than a new one" {
  longest = record_of(
    List.filled(5, longest_life()).flat_map(moves => moves),
    city: 999_999_999,
    amendments: [:bloodlines, :hearths, :tickets],
  )

  expect padded(longest).size == padded(Record(0)).size
  expect json.try_decode<Record>(padded(longest)) == longest
}

fn longest_life() -> List<Move> {
  var kinds: List<List<Move>> = [
    laws.all_laws().map(sealed => Move.seal(sealed)),
    [:draw(23)],
    [:go_on],
  ]
  for stage in Stage.all {
    kinds.push(stage.choices().map(choice => Move.choose(choice)))
  }

  kinds.filter_map(moves => moves.max_by(move => json.encode(move).size))
}
