// What's saved between visits: every round that the player has begun.
import json { Json }
import ./advice { Advice }
import ./braid { Crossing }
import ./game { Game }
import ./tangle { Puzzle, Walk }
import ./trio { Trio }

// An entry has what the player did and was told, and not the tangle, so the browser's storage gives
// nothing away. Its fields are in players' browsers, so they can't be changed to match a Game's.
// `entry_of` shares the calls out among three of them, and the methods below it read them back.
pub data Entry {
  puzzle: Puzzle,
  peeks: List<Trio>,
  // The calls from before the drop, for as long as they all still stand.
  unseen_calls: List<Crossing>,
  // The rest of the calls. This is none while the hedge is up.
  open_calls: List<Crossing>?,
  bones: u8,
  sniffs: Size = 0,
  advice: Advice? = none,
  // The calls at the drop, once some of them have been undone.
  missed_calls: List<Crossing>? = none,
  // When the last move was made. Earlier versions didn't say.
  played_at: Moment? = none,
}

fn entry_of(puzzle: Puzzle, game: Game, played_at: Moment?) -> Entry {
  claim result.calls() == game.calls and result.calls_before_drop() == game.calls_before_drop()
  claim result.is_hedge_down() == (game.phase != :hidden)

  entry = Entry {
    puzzle,
    peeks: game.peeks,
    unseen_calls: game.calls_before_drop().list(),
    open_calls: none,
    bones: u8(game.bones()),
    sniffs: game.sniffs,
    advice: game.advice,
    played_at,
  }

  if game.phase == :hidden { return entry }
  if game.calls.starts_with(entry.unseen_calls) {
    return Entry { ..entry, open_calls: game.calls[entry.unseen_calls.size..].list() }
  }

  // Undo has gone back past the drop. Every call then counts as open, so an older version, which
  // knows nothing of `missed_calls`, still reads the round as a miss.
  Entry { ..entry, unseen_calls: [], open_calls: game.calls, missed_calls: game.missed_calls }
}

fn Entry.calls(self) -> List<Crossing> { @unseen_calls + (@open_calls else []) }

fn Entry.calls_before_drop(self) -> [Crossing] {
  if @missed_calls is some(missed) { missed } else { @unseen_calls }
}

fn Entry.is_hedge_down(self) -> Bool { @open_calls is not none }

// The entry that was played last is at the end.
pub type Diary { entries: List<Entry> = [] }

pub Diary is Json

pub fn Diary.new() -> Diary { Diary {} }

pub fn Diary.is_empty(self) -> Bool { @entries.is_empty() }

pub fn Diary.entry_for(self, puzzle: Puzzle) -> Entry? {
  @entries.first_where(entry => entry.puzzle == puzzle)
}

pub fn Diary.record(edit self, puzzle: Puzzle, game: Game, played_at: Moment? = none) {
  @entries.retain(entry => entry.puzzle != puzzle)
  @entries.push(entry_of(puzzle, game, played_at))
}

// These rounds, after those of the other diary that aren't among them.
pub fn Diary.over(self, other: Diary) -> Diary {
  claim every puzzle: Puzzle {
    result.entry_for(puzzle) == (@entry_for(puzzle) else other.entry_for(puzzle))
  }

  puzzles = Set.of(@entries.map(entry => entry.puzzle))
  Diary { entries: other.entries.filter(entry => not puzzles.has(entry.puzzle)) + @entries }
}

// These rounds, without any that `after` has and `before` didn't have just the same.
pub fn Diary.apart_from_changes(self, before: Diary, after: Diary) -> Diary {
  Diary {
    entries: @entries.filter(entry => {
      theirs = after.entry_for(entry.puzzle)
      theirs is none or theirs == before.entry_for(entry.puzzle)
    }),
  }
}

// Plays a round again up to where it was left, so what comes back has kept all of the rules.
pub fn Diary.resume(self, puzzle: Puzzle) -> Game {
  var game = Game(puzzle.tangle(), puzzle.walk.par)
  entry = @entry_for(puzzle) else return game
  for trio in entry.peeks { game.peek(trio) }
  for crossing in entry.calls_before_drop() { game.call(crossing) }
  game.recall_sniffs(entry.sniffs, entry.advice)
  if entry.is_hedge_down() {
    game.drop_hedge()
    game.recall_calls(entry.calls())
  }

  game
}

pub fn Diary.last_played_at(self) -> Moment? { @entries.last()?.played_at }

pub fn Diary.latest_walk(self) -> Walk { @entries.last()?.puzzle.walk else :stroll }

// The tangle that was played last on this walk, or if that's won, the next one that isn't.
pub fn Diary.place_in(self, walk: Walk) -> Puzzle {
  latest: read Entry? = @entries.last_where(entry => entry.puzzle.walk == walk)
  var puzzle = latest?.puzzle else Puzzle { walk, number: 1 }
  while @entries.any(entry => entry.puzzle == puzzle and entry.bones > 0) {
    puzzle = puzzle.step(1) else break
  }

  puzzle
}

pub fn Diary.bones_apart_from(self, puzzle: Puzzle) -> Int {
  @entries.sum(entry => if entry.puzzle == puzzle { 0 } else { Int(entry.bones) })
}
