// The page's address, which names the tangle that's showing so that it can be sent to a friend.
import router
import ./round
import ./rules/tangle { Number, Puzzle, Walk }

pub fn linked_puzzle() -> Puzzle? {
  walk = try Walk.from_name(try router.query("walk"))
  number = try Number.of(try router.query("tangle")?.to_int())
  Puzzle { walk, number }
}

task follow_round {
  restart on round.puzzle

  router.replace("?walk={round.puzzle.walk.name}&tangle={round.puzzle.number}")
}
