// The round that's being played.
import router
import ./rules/braid { Crossing, Dog, lineup_after }
import ./rules/game { Game }
import ./rules/tangle { Number, Puzzle, Walk }
import ./rules/trio { trio_of }

pub var puzzle = linked_puzzle() else Puzzle { walk: :stroll, number: 1 }
pub var game = Game(@puzzle.tangle(), @puzzle.walk.par)

// This goes up whenever the game is replaced, as opposed to played on.
pub var times_opened = 0

// The order that the dogs are sitting in.
pub live lineup = lineup_after(@game.braid())

// The dogs that are picked for the next peek, with the latest last.
pub var picked: List<Dog> = []
pub live picked_trio = trio_of(@picked)
pub live can_peek = @picked_trio is some(trio) and not @game.peeks.has(trio)

fn linked_puzzle() -> Puzzle? {
  walk = try Walk.from_name(try router.query("walk"))
  number = try Number.of(try router.query("tangle")?.to_int())
  Puzzle { walk, number }
}

task keep_address {
  restart on @puzzle

  router.replace("?walk={@puzzle.walk.name}&tangle={@puzzle.number}")
}

pub fn open(chosen: Puzzle) {
  @puzzle = chosen
  @game = Game(chosen.tangle(), chosen.walk.par)
  @picked = []
  @times_opened += 1
}

pub fn go_on(walk: Walk) {
  if walk != @puzzle.walk { open(Puzzle { walk, number: 1 }) }
}

pub fn toggle_pick(dog: Dog) {
  if @picked.has(dog) { @picked.retain(other => other != dog) } else { @picked.push(dog) }
  if @picked.size > 3 { _ = @picked.remove(0) }
}

pub fn peek() {
  trio = @picked_trio else return
  @game.peek(trio)
  @picked = []
}

pub fn call(crossing: Crossing) { @game.call(crossing) }

pub fn drop_hedge() {
  @game.drop_hedge()
  @picked = []
}

pub fn take_back() { @game.take_back() }

pub fn take_all_back() { @game.take_all_back() }
