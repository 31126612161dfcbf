// The round that's being played.
import ./rules/braid { Crossing, lineup_after }
import ./rules/game { Game }
import ./rules/tangle { Puzzle }

pub var puzzle = Puzzle { walk: :stroll, number: 1 }
pub var game = Game(@puzzle.tangle(), @puzzle.walk.par)

// The order that the dogs are sitting in.
pub live lineup = lineup_after(@game.braid())

pub fn call(crossing: Crossing) { @game.call(crossing) }

pub fn take_back() { @game.take_back() }

pub fn take_all_back() { @game.take_all_back() }
