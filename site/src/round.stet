// The round that's being played, which is saved after every move.
import ./rules/braid { Crossing, lineup_after }
import ./rules/game { Game }
import ./rules/tangle { Puzzle, Walk }
import ./rules/trio { Trio }
import ./saving
import ./visit

pub var puzzle = visit.first_puzzle()
pub var game = saving.diary.resume(@puzzle)
pub live bones_from_other_rounds = saving.diary.bones_apart_from(@puzzle)

// This goes up whenever the game is replaced, as opposed to played on in this tab. That's when a
// round is opened, and each time that this one catches up with another tab's move.
pub var times_replaced = 0

// The visit is still in the round that it began with, and no move has been made.
pub var is_untouched = true

// The order that the dogs are sitting in.
pub live lineup = lineup_after(@game.braid())

pub fn open(chosen: Puzzle) {
  @puzzle = chosen
  @game = saving.diary.resume(chosen)
  @is_untouched = false
  @times_replaced += 1
}

pub fn go_on(walk: Walk) {
  if walk != @puzzle.walk { open(saving.diary.place_in(walk)) }
}

// Shows the round as it's saved, if another tab has played on in it.
pub fn catch_up() {
  if saving.diary.resume(@puzzle) != @game { open(@puzzle) }
}

// A move was meant for the round on the screen, so if another tab has played on in it, the move is
// dropped and that round is shown.
fn play(move: fn(edit Game)) {
  var played = copy @game
  move(edit played)

  // Saving makes this the round that a new visit opens, so a move that did nothing isn't saved.
  if played == @game { return }

  @is_untouched = false
  match saving.offer_move(@puzzle, @game, played) {
    :accepted => @game = played
    :out_of_date => open(@puzzle)
  }
}

pub fn peek(trio: Trio) { play(game => game.peek(trio)) }

pub fn sniff() { play(game => game.sniff()) }

pub fn call(crossing: Crossing) { play(game => game.call(crossing)) }

pub fn drop_hedge() { play(game => game.drop_hedge()) }

pub fn take_back() { play(game => game.take_back()) }

pub fn take_all_back() { play(game => game.take_all_back()) }
