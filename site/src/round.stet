// The round that's being played, which is saved after every move.
import router
import storage
import ./rules/braid { Crossing, lineup_after }
import ./rules/game { Game }
import ./rules/tangle { Number, Puzzle, Walk }
import ./rules/trio { Trio }
import ./saving

live other_tabs = storage.watch(saving.key, on.outside_change: catch_up())

pub var puzzle = linked_puzzle() else latest_place()
pub var game = saving.diary.resume(@puzzle)
pub live bones_from_other_rounds = saving.diary.bones_apart_from(@puzzle)

// When this visit began, for as long as it's only the diary that has chosen its round.
var arrived_at: Moment? = if linked_puzzle() is none { Clock.now() } else { none }

// This goes up whenever the game is replaced, as opposed to played on.
pub var times_opened = 0

// The order that the dogs are sitting in.
pub live lineup = lineup_after(@game.braid())

fn linked_puzzle() -> Puzzle? {
  walk = try Walk.from_name(try router.query("walk"))
  number = try Number.of(try router.query("tangle")?.to_int())
  Puzzle { walk, number }
}

fn latest_place() -> Puzzle { saving.diary.place_in(saving.diary.latest_walk()) }

task keep_address {
  restart on @puzzle

  router.replace("?walk={@puzzle.walk.name}&tangle={@puzzle.number}")
}

pub fn open(chosen: Puzzle) {
  @puzzle = chosen
  @game = saving.diary.resume(chosen)
  @arrived_at = none
  @times_opened += 1
}

pub fn go_on(walk: Walk) {
  if walk != @puzzle.walk { open(saving.diary.place_in(walk)) }
}

// Another tab may have played on in this very round. Or moves from before this visit may have come
// back after a crash, and it should have begun where they left off.
fn catch_up() {
  saving.read_again()
  is_late_news = @arrived_at is some(arrival)
    and saving.diary.last_played_at() is some(played)
    and played < arrival
  place = if is_late_news { latest_place() } else { @puzzle }
  if place != @puzzle or saving.diary.resume(place) != @game { open(place) }
}

// A move was meant for the round on the screen, so if another tab has played on in it, the move is
// dropped and that round is shown.
fn play(move: fn(edit Game)) {
  var played = copy @game
  move(edit played)

  // Saving makes this the round that a new visit opens, so a move that did nothing isn't saved.
  if played == @game { return }

  @arrived_at = none
  if saving.save_move(@puzzle, @game, played) { @game = played } else { open(@puzzle) }
}

pub fn peek(trio: Trio) { play(game => game.peek(trio)) }

pub fn sniff() { play(game => game.sniff()) }

pub fn call(crossing: Crossing) { play(game => game.call(crossing)) }

pub fn drop_hedge() { play(game => game.drop_hedge()) }

pub fn take_back() { play(game => game.take_back()) }

pub fn take_all_back() { play(game => game.take_all_back()) }
