// Keeps the diary in the browser, and holds on to the moves that it has no room for.
import json
import page { StorageArea }
import storage
import ./rules/diary { Diary }
import ./rules/game { Game }
import ./rules/ledger { Ledger }
import ./rules/tangle { Puzzle }

pub const key = "diary"

// This is Stet's name for the area that outlasts a crash. It has nothing to do with unsaved moves.
const crash_proof_area = StorageArea.unsent

// Earlier versions saved in the default area, which a crash can set back. It's now only read.
live earlier = storage.slot(key, Diary())

// Today's diary isn't a slot, since after a failed save a slot stops hearing other tabs, and can't
// say what they've saved.
var ledger = first_ledger()

pub live diary = @ledger.diary()
pub live has_unsaved_moves = not @ledger.unsaved.is_empty()

fn first_ledger() -> Ledger {
  var first = Ledger()
  first.catch_up(@earlier.value, read_saved() else Diary())
  first
}

// This is none if there's text that can't be read.
fn read_saved() -> Diary? {
  text = Storage.get(crash_proof_area, key) else return Diary()
  json.try_decode<Diary>(text)
}

// Returns false if what's saved can't be read. This tab then goes on from what it last knew.
pub fn read_again() -> ignorable Bool {
  @earlier.read_again()
  saved = read_saved()
  @ledger.catch_up(@earlier.value, saved else @ledger.saved)
  saved is not none
}

// A move that's accepted is in `diary`. Whether it has been saved is for `has_unsaved_moves` to
// say.
pub type Reply = accepted | out_of_date

// Offers a move from `shown` to `played`. This tab may not have heard of another's save yet, so the
// move is only accepted if the round is still as shown. Either way, it tries to save all it holds.
pub fn offer_move(puzzle: Puzzle, shown: Game, played: Game) -> Reply {
  is_readable = read_again()
  is_current = @diary.resume(puzzle) == shown
  if is_current { @ledger.record(puzzle, played, Clock.now()) }
  if @has_unsaved_moves and (is_readable or set_aside()) { try_to_save() }
  if is_current { :accepted } else { :out_of_date }
}

// Text that can't be read may be a later version's, so it's kept. Returns false if there's no room.
fn set_aside() -> Bool {
  Storage.set(crash_proof_area, "{key}.unread", Storage.get(crash_proof_area, key))
}

fn try_to_save() {
  if Storage.set(crash_proof_area, key, json.encode(@ledger.to_save())) { @ledger.note_saved() }
}
