import ./notation { retraced }

type Deed = peek(Trio) | call(Crossing) | take_back | take_all_back | drop_hedge | solve

test "a round comes back from storage just as it was left" (deeds: List<Deed>) {
  puzzle = Puzzle { walk: :stroll, number: 3 }
  var diary = Diary(), game = diary.resume(puzzle)
  for deed in deeds {
    match deed {
      :peek(trio) => game.peek(trio)
      :call(crossing) => game.call(crossing)
      :take_back => game.take_back()
      :take_all_back => game.take_all_back()
      :drop_hedge => game.drop_hedge()
      :solve => {
        game.take_all_back()
        for crossing in retraced(game.tangle) { game.call(crossing) }
      }
    }

    diary.record(puzzle, game)
  }

  loaded = json.decode<Diary>(json.encode(diary))
  expect loaded.resume(puzzle) == game and loaded.bones_apart_from(puzzle) == 0
  expect loaded.bones_apart_from(Puzzle { walk: :stroll, number: 4 }) == game.bones()
}
