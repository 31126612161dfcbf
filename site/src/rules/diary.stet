// What's saved between visits: every round that the player has begun.
import json { Json }
import ./advice { Advice }
import ./braid { Crossing }
import ./game { Game }
import ./tangle { Puzzle, Walk }
import ./trio { Trio }

// An entry has what the player did and was told, and not the tangle, so the browser's storage gives
// nothing away.
pub data Entry {
  puzzle: Puzzle,
  peeks: List<Trio>,
  unseen_calls: List<Crossing>,
  // This is none while the hedge is up.
  open_calls: List<Crossing>?,
  bones: u8,
  sniffs: Size = 0,
  advice: Advice? = none,
  // The calls at the drop, once some of them have been undone. Every call then counts as open, so
  // an older version, which drops this field, still reads the round as a miss.
  missed_calls: List<Crossing>? = none,
  // When the last move was made. Earlier versions didn't say.
  played_at: Moment? = none,
}

// The entry that was played last is at the end.
pub type Diary { entries: List<Entry> = [] }

pub Diary is Json

pub fn Diary.new() -> Diary { Diary {} }

pub fn Diary.is_empty(self) -> Bool { @entries.is_empty() }

pub fn Diary.entry_for(self, puzzle: Puzzle) -> Entry? {
  @entries.first_where(entry => entry.puzzle == puzzle)
}

pub fn Diary.record(edit self, puzzle: Puzzle, game: Game, played_at: Moment? = none) {
  is_drop_undone = not game.calls.starts_with(game.unseen_calls())
  unseen = if is_drop_undone { 0 } else { game.unseen_calls().size }
  @entries.retain(entry => entry.puzzle != puzzle)
  @entries.push(Entry {
    puzzle,
    peeks: game.peeks,
    unseen_calls: game.calls[..unseen].list(),
    open_calls: if game.phase == :hidden { none } else { game.calls[unseen..].list() },
    bones: u8(game.bones()),
    sniffs: game.sniffs,
    advice: game.advice,
    missed_calls: if is_drop_undone { game.missed_calls } else { none },
    played_at,
  })
}

// These rounds, after those of the other diary that aren't among them.
pub fn Diary.over(self, other: Diary) -> Diary {
  claim every puzzle: Puzzle {
    result.entry_for(puzzle) == (@entry_for(puzzle) else other.entry_for(puzzle))
  }

  puzzles = Set.of(@entries.map(entry => entry.puzzle))
  Diary { entries: other.entries.filter(entry => not puzzles.has(entry.puzzle)) + @entries }
}

// These rounds, without any that `after` has and `before` didn't have just the same.
pub fn Diary.apart_from_changes(self, before: Diary, after: Diary) -> Diary {
  Diary {
    entries: @entries.filter(entry => {
      theirs = after.entry_for(entry.puzzle)
      theirs is none or theirs == before.entry_for(entry.puzzle)
    }),
  }
}

// Plays a round again up to where it was left, so what comes back has kept all of the rules.
pub fn Diary.resume(self, puzzle: Puzzle) -> Game {
  var game = Game(puzzle.tangle(), puzzle.walk.par)
  entry = @entry_for(puzzle) else return game
  for trio in entry.peeks { game.peek(trio) }
  for crossing in (entry.missed_calls else entry.unseen_calls) { game.call(crossing) }
  game.recall_sniffs(entry.sniffs, entry.advice)
  if entry.open_calls is some(calls) {
    game.drop_hedge()
    game.recall_calls(entry.unseen_calls + calls)
  }

  game
}

pub fn Diary.last_played_at(self) -> Moment? { @entries.last()?.played_at }

pub fn Diary.latest_walk(self) -> Walk { @entries.last()?.puzzle.walk else :stroll }

// The tangle that was played last on this walk, or if that's won, the next one that isn't.
pub fn Diary.place_in(self, walk: Walk) -> Puzzle {
  latest: read Entry? = @entries.last_where(entry => entry.puzzle.walk == walk)
  var puzzle = latest?.puzzle else Puzzle { walk, number: 1 }
  while @entries.any(entry => entry.puzzle == puzzle and entry.bones > 0) {
    puzzle = puzzle.step(1) else break
  }

  puzzle
}

pub fn Diary.bones_apart_from(self, puzzle: Puzzle) -> Int {
  @entries.sum(entry => if entry.puzzle == puzzle { 0 } else { Int(entry.bones) })
}
