// Keeps the diary in the browser, and holds on to the moves that it has no room for.
import json
import storage
import ./rules/diary { Diary }
import ./rules/game { Game }
import ./rules/ledger { Ledger }
import ./rules/tangle { Puzzle }

pub const key = "diary"

// Earlier versions saved in :local, which a crash can set back, and which is now only read.
live earlier = storage.slot(key, Diary())

// The diary in :unsent isn't a slot, since after a failed save a slot stops hearing other tabs, and
// can't say what they've saved.
var ledger = first_ledger()

pub live diary = @ledger.diary()
pub live has_unsaved_moves = not @ledger.unsaved.is_empty()

fn first_ledger() -> Ledger {
  var first = Ledger()
  first.catch_up(@earlier.value, read_saved() else Diary())
  first
}

// This is none if there's text that can't be read.
fn read_saved() -> Diary? {
  text = Storage.get(:unsent, key) else return Diary()
  json.try_decode<Diary>(text)
}

// Returns false if what's saved can't be read. This tab then goes on from what it last knew.
pub fn read_again() -> ignorable Bool {
  @earlier.read_again()
  saved = read_saved()
  @ledger.catch_up(@earlier.value, saved else @ledger.saved)
  saved is not none
}

// Saves a move from `shown` to `played`, along with all the unsaved ones. This tab may not have
// heard of another's save yet, so if the round is no longer as shown, that move is refused.
pub fn save_move(puzzle: Puzzle, shown: Game, played: Game) -> Bool {
  is_readable = read_again()
  is_current = @diary.resume(puzzle) == shown
  if is_current { @ledger.record(puzzle, played, Clock.now()) }
  if @has_unsaved_moves and (is_readable or set_aside()) {
    if Storage.set(:unsent, key, json.encode(@ledger.to_save())) { @ledger.note_saved() }
  }

  is_current
}

// Text that can't be read may be a later version's, so it's kept.
fn set_aside() -> Bool {
  Storage.set(:unsent, "{key}.unread", Storage.get(:unsent, key))
}
