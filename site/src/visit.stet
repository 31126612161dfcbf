// Where a visit begins, and how it takes in the saves that this tab didn't make.
import storage
import ./address
import ./round
import ./rules/tangle { Puzzle }
import ./saving

var began_at = Clock.now()
var began_at_link = address.linked_puzzle() is not none

// Nothing needs to read this. Declaring it is what starts the listening.
live storage_listener = storage.watch(saving.key, on.outside_change: hear_of_save())

pub fn first_puzzle() -> Puzzle { address.linked_puzzle() else place_left_off() }

fn place_left_off() -> Puzzle { saving.diary.place_in(saving.diary.latest_walk()) }

// It may be another tab's save, or the browser may have put back what a crash took.
fn hear_of_save() {
  saving.read_again()
  recover_from_crash()
  round.catch_up()
}

// What a crash took only comes back a moment after the page opens, so the visit may have begun in
// the wrong round. Those moves are older than the visit, which tells them from another tab's.
fn recover_from_crash() {
  has_player_chosen = @began_at_link or not round.is_untouched
  played_at = saving.diary.last_played_at() else return
  if has_player_chosen or played_at >= @began_at { return }
  place = place_left_off()
  if place != round.puzzle { round.open(place) }
}
