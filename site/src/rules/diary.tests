import ./notation { braid_of, retraced, written }
import ./trio { all_trios }

type Deed =
  | peek(Trio)
  | call(Crossing)
  | take_back
  | take_all_back
  | drop_hedge
  | solve
  | sniff
  | peek_at_all

fn play(edit game: Game, deed: Deed) {
  match deed {
    :peek(trio) => game.peek(trio)
    :call(crossing) => game.call(crossing)
    :take_back => game.take_back()
    :take_all_back => game.take_all_back()
    :drop_hedge => game.drop_hedge()
    :sniff => game.sniff()
    :peek_at_all => for trio in all_trios { game.peek(trio) }
    :solve => {
      game.take_all_back()
      for crossing in retraced(game.tangle) { game.call(crossing) }
    }
  }
}

test "a round comes back from storage just as it was left" (deeds: List<Deed>) {
  puzzle = Puzzle { walk: :stroll, number: 3 }
  var diary = Diary(), game = diary.resume(puzzle)
  for deed in deeds {
    play(edit game, deed)
    diary.record(puzzle, game)
    expect json.decode<Diary>(json.encode(diary)).resume(puzzle) == game
  }

  loaded = json.decode<Diary>(json.encode(diary))
  expect loaded.resume(puzzle) == game and loaded.bones_apart_from(puzzle) == 0
  expect loaded.bones_apart_from(Puzzle { walk: :stroll, number: 4 }) == game.bones()
}

// Players' browsers have rounds in each of these shapes, and older versions read them.
test "calls are saved in two parts, with those at the drop beside them once any has been undone" {
  puzzle = Puzzle { walk: :stroll, number: 1 }
  call = Deed.call(braid_of("3")[0])
  (deeds, saved): (List<Deed>, Text) = each(
    ([], "1 2 | none | none"),
    ([:drop_hedge], "1 2 |  | none"),
    ([:drop_hedge, call], "1 2 | 3 | none"),
    ([:drop_hedge, :take_back, call], " | 1 3 | 1 2"),
  )
  var diary = Diary(), game = diary.resume(puzzle)
  for crossing in braid_of("1 2") { game.call(crossing) }
  for deed in deeds { play(edit game, deed) }
  diary.record(puzzle, game)
  entry = diary.entries[0]
  parts = [some(entry.unseen_calls), entry.open_calls, entry.missed_calls]
  expect parts.map(part => part.map(calls => written(calls)) else "none").join(" | ") == saved
}

// The miss has one call too many, so an undo can win it.
test "a miss comes back from storage, even if an older version has saved it since" (
  extra: Crossing,
  deeds: List<Deed>,
) {
  puzzle = Puzzle { walk: :stroll, number: 3 }
  var diary = Diary(), game = diary.resume(puzzle)
  for deed in [Deed.solve, :call(extra), :drop_hedge] + deeds {
    play(edit game, deed)
    diary.record(puzzle, game)
    expect json.decode<Diary>(json.encode(diary)).resume(puzzle) == game
    older = Diary { entries: [Entry { ..diary.entries[0], missed_calls: none }] }.resume(puzzle)
    expect older.calls == game.calls and older.phase == game.phase and older.bones() == game.bones()
  }
}

test "whatever has been done with the hedge up, doing what the sniffs say wins" (
  puzzle: Puzzle,
  deeds: List<Deed>,
) {
  set_time_limit(120s)
  var diary = Diary(), game = diary.resume(puzzle)
  for deed in deeds {
    if deed != :drop_hedge { play(edit game, deed) }
  }

  for _ in 0..=all_trios.size + game.tangle.size {
    game.sniff()
    diary.record(puzzle, game)
    game = diary.resume(puzzle)
    advice = copy game.advice else break
    if advice is :call(kept, _) | :drop_hedge(kept) {
      while game.calls.size > kept { game.take_back() }
    }

    expect game.advice == advice
    match advice {
      :peek(trio) => game.peek(trio)
      :call(_, next) => game.call(next)
      :drop_hedge(_) => game.drop_hedge()
    }
  }

  expect game.phase == :won
}

test "saved advice that can't be followed is dropped, and its sniff still counts" {
  puzzle = Puzzle { walk: :stroll, number: 1 }
  entry = Entry { puzzle, peeks: [all_trios[0]], unseen_calls: [], open_calls: none, bones: 0 }
  advice = each(Advice.drop_hedge(1), Advice.peek(all_trios[0]))
  resumed = Diary { entries: [Entry { ..entry, sniffs: 2, advice }] }.resume(puzzle)
  expect resumed.advice is none and resumed.sniffs == 2
}

// With only four tangles, a turn often comes back to one that's been begun.
data Turn { is_stroll: Bool, is_first: Bool, deeds: [Deed; 3] }

test "playing one round never changes another, and the bones add up" (turns: List<Turn>) {
  var diary = Diary(), games = Map<Puzzle, Game>()
  for turn in turns {
    puzzle = Puzzle {
      walk: if turn.is_stroll { :stroll } else { :walkies },
      number: if turn.is_first { 1 } else { 2 },
    }

    edit game = games.get_or_insert(puzzle, Game(puzzle.tangle(), puzzle.walk.par))
    for deed in turn.deeds { play(edit game, deed) }
    diary.record(puzzle, game)
    expect diary.latest_walk() == puzzle.walk

    var next = copy puzzle
    while games.get(next)?.phase == game.Phase.won { next.number += 1 }
    expect diary.place_in(puzzle.walk) == next
  }

  loaded = json.decode<Diary>(json.encode(diary))
  for puzzle, game in games {
    expect loaded.resume(puzzle) == game
    expect loaded.bones_apart_from(puzzle) + game.bones()
      == games.values().sum(other => other.bones())
  }
}
