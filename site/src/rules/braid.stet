// Six leashes hang side by side from a rail, with a dog on the end of each. A braid is the list of
// their crossings, from the rail down to the dogs.

// The dogs are listed in the order in which their leashes are tied to the rail.
pub table Dog | title: Str | initial: Str {
  alfie       | "Alfie"    | "A"
  biscuit     | "Biscuit"  | "B"
  coco        | "Coco"     | "C"
  dot         | "Dot"      | "D"
  enzo        | "Enzo"     | "E"
  fig         | "Fig"      | "F"
}

// Which dog's leash is in each lane, from left to right.
pub type Lineup = [Dog; 6]

pub const rail_order: Lineup = [:alfie, :biscuit, :coco, :dot, :enzo, :fig]

pub fn Dog.lane_in(self, lanes: [Dog]) -> Int {
  lanes.find(self) else panic("the dog is in one of the lanes")
}

// Gap 0 is between lanes 0 and 1.
pub type Gap = Int where 0 <= it <= 4

// The leashes on either side of a gap change places.
pub data Crossing { gap: Gap, is_left_over: Bool }

pub const all_crossings: List<Crossing> =
  List.filled_by(10, n => Crossing { gap: n / 2, is_left_over: n % 2 == 0 })

// A crossing, told by whose leashes are in it and not by where it is.
pub data Pass { over: Dog, under: Dog }

// The crossing that undoes this one.
pub fn Crossing.opposite(self) -> Crossing {
  Crossing { gap: @gap, is_left_over: not @is_left_over }
}

pub fn Crossing.pass(self, lineup: Lineup) -> Pass {
  (left, right) = (lineup[@gap], lineup[@gap + 1])
  if @is_left_over { Pass { over: left, under: right } } else { Pass { over: right, under: left } }
}

// Sends the dog in this lane over its neighbor. It's none if there's nobody on that side.
pub fn jump_from(lane: Int, is_rightward: Bool) -> Crossing? {
  Crossing {
    gap: try Gap.of(if is_rightward { lane } else { lane - 1 }),
    is_left_over: is_rightward,
  }
}

pub fn Crossing.swapped(self, lineup: Lineup) -> Lineup {
  var after = lineup
  after[@gap] = lineup[@gap + 1]
  after[@gap + 1] = lineup[@gap]
  after
}

pub fn lineup_after(braid: [Crossing]) -> Lineup {
  claim result == traced_lineup(braid)

  var lineup = rail_order
  for crossing in braid { lineup = crossing.swapped(lineup) }
  lineup
}

// Says who goes over whom at each of a braid's crossings.
pub fn passes_of(braid: [Crossing]) -> List<Pass> {
  claim result == traced_passes(braid)

  var lineup = rail_order, passes = List<Pass>()
  for at, crossing in braid {
    invariant lineup == traced_lineup(braid[..at]) and passes == traced_passes(braid[..at])

    passes.push(crossing.pass(lineup))
    lineup = crossing.swapped(lineup)
  }

  passes
}

pub spec fn traced_lineup(braid: [Crossing]) -> Lineup {
  last = braid.last() else return rail_order
  last.swapped(traced_lineup(braid[..braid.size - 1]))
}

pub spec fn traced_passes(braid: [Crossing]) -> [Pass] {
  last = braid.last() else return []
  earlier = braid[..braid.size - 1]
  traced_passes(earlier) + [last.pass(traced_lineup(earlier))]
}

// A leash that goes over another and straight back over it lifts off. So two crossings in a row
// undo each other exactly when they're the same pass.
pub proof fn undoing_repeats_a_pass(lineup: Lineup, first: Crossing, second: Crossing) {
  require every i in 0..6 {
    every j in 0..i { lineup[i] != lineup[j] }
  }

  claim (second == first.opposite()) == (second.pass(first.swapped(lineup)) == first.pass(lineup))
}
