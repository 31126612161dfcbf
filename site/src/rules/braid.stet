// Six leashes hang side by side from a rail, with a dog on the end of each. A braid is the list of
// their crossings, from the rail down to the dogs.

// The dogs are listed in the order in which their leashes are tied to the rail.
pub table Dog | title: Str | initial: Str {
  alfie       | "Alfie"    | "A"
  biscuit     | "Biscuit"  | "B"
  coco        | "Coco"     | "C"
  dot         | "Dot"      | "D"
  enzo        | "Enzo"     | "E"
  fig         | "Fig"      | "F"
}

// Which dog's leash is in each lane, from left to right.
pub type Lineup = [Dog; 6]

pub const rail_order: Lineup = [:alfie, :biscuit, :coco, :dot, :enzo, :fig]

pub fn Dog.lane_in(self, lanes: [Dog]) -> Int {
  lanes.find(self) else panic("the dog is in one of the lanes")
}

// Gap 0 is between lanes 0 and 1.
pub type Gap = Int where 0 <= it <= 4

// The leashes on either side of a gap change places.
pub data Crossing { gap: Gap, is_left_over: Bool }

pub const all_crossings: List<Crossing> =
  List.filled_by(10, n => Crossing { gap: n / 2, is_left_over: n % 2 == 0 })

// A crossing, told by whose leashes are in it and not by where it is.
pub data Pass { over: Dog, under: Dog }

// The crossing that undoes this one.
pub fn Crossing.opposite(self) -> Crossing {
  claim result.gap == @gap and result.is_left_over != @is_left_over

  Crossing { gap: @gap, is_left_over: not @is_left_over }
}

pub fn Crossing.pass(self, lineup: Lineup) -> Pass {
  (left, right) = (lineup[@gap], lineup[@gap + 1])
  if @is_left_over { Pass { over: left, under: right } } else { Pass { over: right, under: left } }
}

// Sends the dog in this lane over its neighbor. It's none if there's nobody on that side.
pub fn jump_from(lane: Int, is_rightward: Bool) -> Crossing? {
  spec landing = if is_rightward { lane + 1 } else { lane - 1 }
  claim (result is none) == not (0 <= lane < 6 and 0 <= landing < 6)

  // It's the dog that was called whose leash goes on top, and it lands where it was sent.
  claim every lineup: Lineup {
    if result is some(call) {
      call.pass(lineup) == Pass { over: lineup[lane], under: lineup[landing] }
        and call.swapped(lineup)[landing] == lineup[lane]
    }
  }

  Crossing {
    gap: try Gap.of(if is_rightward { lane } else { lane - 1 }),
    is_left_over: is_rightward,
  }
}

pub fn Crossing.swapped(self, lineup: Lineup) -> Lineup {
  var after = lineup
  after[@gap] = lineup[@gap + 1]
  after[@gap + 1] = lineup[@gap]
  after
}

pub fn lineup_after(braid: [Crossing]) -> Lineup {
  claim result == traced_lineup(braid)

  // No dog is ever lost.
  claim every dog: Dog { result.has(dog) }

  var lineup = rail_order
  for crossing in braid { lineup = crossing.swapped(lineup) }
  lineup
}

// Says who goes over whom at each of a braid's crossings.
pub fn passes_of(braid: [Crossing]) -> List<Pass> {
  claim result == traced_passes(braid)

  var lineup = rail_order, passes = List<Pass>()
  for at, crossing in braid {
    invariant lineup == traced_lineup(braid[..at]) and passes == traced_passes(braid[..at])

    passes.push(crossing.pass(lineup))
    lineup = crossing.swapped(lineup)
  }

  passes
}

// Whose leash is in this lane below a braid, found by following it back up to the rail. This and
// the definitions below call none of the code above, so a slip there can't change them too.
pub spec fn traced_dog(braid: [Crossing], lane: Int) -> Dog {
  require 0 <= lane < 6

  last = braid.last() else return Dog.all[lane]
  lane_above = if lane == last.gap {
    lane + 1
  } else if lane == last.gap + 1 {
    lane - 1
  } else {
    lane
  }

  traced_dog(braid[..braid.size - 1], lane_above)
}

pub spec fn traced_lineup(braid: [Crossing]) -> Lineup {
  [
    traced_dog(braid, 0), traced_dog(braid, 1), traced_dog(braid, 2),
    traced_dog(braid, 3), traced_dog(braid, 4), traced_dog(braid, 5),
  ]
}

// Who goes over whom at a crossing that has this braid above it.
pub spec fn traced_pass(above: [Crossing], crossing: Crossing) -> Pass {
  Pass {
    over: traced_dog(above, if crossing.is_left_over { crossing.gap } else { crossing.gap + 1 }),
    under: traced_dog(above, if crossing.is_left_over { crossing.gap + 1 } else { crossing.gap }),
  }
}

pub spec fn traced_passes(braid: [Crossing]) -> [Pass] {
  claim result.size == braid.size

  last = braid.last() else return []
  earlier = braid[..braid.size - 1]
  traced_passes(earlier) + [traced_pass(earlier, last)]
}

pub proof fn no_dog_is_in_two_lanes(braid: [Crossing]) {
  claim every right in 0..6 {
    every left in 0..right { traced_dog(braid, left) != traced_dog(braid, right) }
  }
}

// A leash that goes over another and straight back over it lifts off. So two crossings in a row
// undo each other exactly when they're the same pass.
pub proof fn undoing_repeats_a_pass(lineup: Lineup, first: Crossing, second: Crossing) {
  require every i in 0..6 {
    every j in 0..i { lineup[i] != lineup[j] }
  }

  claim (second == first.opposite()) == (second.pass(first.swapped(lineup)) == first.pass(lineup))
}
