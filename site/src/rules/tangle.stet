// Makes the tangles. A walk and a number give everyone the same one, so it can be shared by a link.
import random
import ./braid { Crossing }
import ./fairness { is_fair }
import ./found { found_by }
import ./judge { is_untangled }
import ./misleading { views_are_enough }
import ./moves { can_be_straightened }
import ./slack { is_snug, undone_by }
import ./trio { all_trios }

// `par` is how many peeks a player may take and still earn every bone.
pub table Walk | title: Str  | crossings: Size | par: Size {
  stroll       | "Stroll"    | 5               | 4
  walkies      | "Walkies"   | 8               | 6
  zoomies      | "Zoomies"   | 11              | 8
  squirrel     | "Squirrel!" | 14              | 10
}

pub type Number = Int where it >= 1
pub data Puzzle { walk: Walk, number: Number }

// The puzzle that's this many further along the same walk.
pub fn Puzzle.step(self, distance: Int) -> Puzzle? {
  Puzzle { walk: @walk, number: try Number.of(try @number.checked_add(distance)) }
}

pub fn Puzzle.tangle(self) -> List<Crossing> {
  claim result.size == @walk.crossings
  claim is_snug(result)
  claim views_are_enough(all_trios, result) and found_by(all_trios, result) == result.size

  // Nobody wins by dropping the hedge straight away.
  claim not can_be_straightened(result)

  var rng = random.stream(@number, Int(@walk))
  loop {
    braid = weave(edit rng, @walk.crossings)
    if ties_in_every_leash(braid) and is_fair(braid) and not is_untangled(braid) { return braid }
  }
}

fn weave(edit rng: random.Rng, size: Size) -> List<Crossing> {
  claim result.size == size and is_snug(result)

  var braid = List<Crossing>()
  while braid.size < size {
    braid.push(Crossing { gap: rng.below(5), is_left_over: rng.below(2) == 0 })
    if undone_by(braid, braid.size - 1) is not none { _ = braid.pop() }
  }

  braid
}

fn ties_in_every_leash(braid: [Crossing]) -> Bool {
  Set.of(braid.map(crossing => crossing.gap)).size == 5
}
