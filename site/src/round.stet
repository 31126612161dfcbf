// The round that's being played.
import ./rules/braid { Crossing, Dog, lineup_after }
import ./rules/game { Game }
import ./rules/tangle { Puzzle }
import ./rules/trio { trio_of }

pub var puzzle = Puzzle { walk: :stroll, number: 1 }
pub var game = Game(@puzzle.tangle(), @puzzle.walk.par)

// The order that the dogs are sitting in.
pub live lineup = lineup_after(@game.braid())

// The dogs that are picked for the next peek, with the latest last.
pub var picked: List<Dog> = []
pub live picked_trio = trio_of(@picked)
pub live can_peek = @picked_trio is some(trio) and not @game.peeks.has(trio)

pub fn toggle_pick(dog: Dog) {
  if @picked.has(dog) { @picked.retain(other => other != dog) } else { @picked.push(dog) }
  if @picked.size > 3 { _ = @picked.remove(0) }
}

pub fn peek() {
  trio = @picked_trio else return
  @game.peek(trio)
  @picked = []
}

pub fn call(crossing: Crossing) { @game.call(crossing) }

pub fn drop_hedge() {
  @game.drop_hedge()
  @picked = []
}

pub fn take_back() { @game.take_back() }

pub fn take_all_back() { @game.take_all_back() }
