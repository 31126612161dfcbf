import ./notation { retraced }

type Deed = peek(Trio) | call(Crossing) | take_back | take_all_back | drop_hedge | solve

fn play(edit game: Game, deed: Deed) {
  match deed {
    :peek(trio) => game.peek(trio)
    :call(crossing) => game.call(crossing)
    :take_back => game.take_back()
    :take_all_back => game.take_all_back()
    :drop_hedge => game.drop_hedge()
    :solve => {
      game.take_all_back()
      for crossing in retraced(game.tangle) { game.call(crossing) }
    }
  }
}

test "a round comes back from storage just as it was left" (deeds: List<Deed>) {
  puzzle = Puzzle { walk: :stroll, number: 3 }
  var diary = Diary(), game = diary.resume(puzzle)
  for deed in deeds {
    play(edit game, deed)
    diary.record(puzzle, game)
  }

  loaded = json.decode<Diary>(json.encode(diary))
  expect loaded.resume(puzzle) == game and loaded.bones_apart_from(puzzle) == 0
  expect loaded.bones_apart_from(Puzzle { walk: :stroll, number: 4 }) == game.bones()
}

// With only four tangles, a turn often comes back to one that's been begun.
data Turn { is_stroll: Bool, is_first: Bool, deeds: [Deed; 3] }

test "playing one round never changes another, and the bones add up" (turns: List<Turn>) {
  var diary = Diary(), games = Map<Puzzle, Game>()
  for turn in turns {
    puzzle = Puzzle {
      walk: if turn.is_stroll { :stroll } else { :walkies },
      number: if turn.is_first { 1 } else { 2 },
    }

    edit game = games.get_or_insert(puzzle, Game(puzzle.tangle(), puzzle.walk.par))
    for deed in turn.deeds { play(edit game, deed) }
    diary.record(puzzle, game)
    expect diary.latest_walk() == puzzle.walk

    var next = copy puzzle
    while games.get(next)?.phase == game.Phase.won { next.number += 1 }
    expect diary.place_in(puzzle.walk) == next
  }

  loaded = json.decode<Diary>(json.encode(diary))
  for puzzle, game in games {
    expect loaded.resume(puzzle) == game
    expect loaded.bones_apart_from(puzzle) + game.bones()
      == games.values().sum(other => other.bones())
  }
}
