// What three leashes look like when the other three vanish.
import ./braid { Crossing, Dog, Pass, passes_of, traced_dog, traced_pass, traced_passes }

// Three different dogs, in the order of the rail.
pub data Trio { first: Dog, second: Dog, third: Dog } where Int(first) < Int(second) < Int(third)

pub const all_trios: List<Trio> = list_trios()

fn list_trios() -> List<Trio> {
  var trios = List<Trio>()
  for first in Dog.all {
    for second in Dog.all[Int(first) + 1..] {
      for third in Dog.all[Int(second) + 1..] { trios.push(Trio { first, second, third }) }
    }
  }

  trios
}

// Returns none unless exactly three dogs are named. They may be in any order.
pub fn trio_of(dogs: [Dog]) -> Trio? {
  claim every trio: Trio {
    (result == trio) == every dog: Dog { dogs.has(dog) == trio.has(dog) }
  }

  [first, second, third] = Dog.all.filter(dog => dogs.has(dog)) else return none
  Trio { first, second, third }
}

pub fn Trio.dogs(self) -> List<Dog> { [@first, @second, @third] }

pub fn Trio.names(self) -> Text { "{@first.title}, {@second.title} and {@third.title}" }

pub fn Trio.has(self, dog: Dog) -> Bool { dog == @first or dog == @second or dog == @third }

pub fn Trio.sees(self, pass: Pass) -> Bool {
  claim result == every dog in [pass.over, pass.under] { [@first, @second, @third].has(dog) }

  @has(pass.over) and @has(pass.under)
}

// The crossings of these three leashes with each other, pulled tight.
pub fn Trio.view_of(self, braid: [Crossing]) -> List<Pass> {
  claim result == canceled(traced_passes(braid).filter(pass => @sees(pass)))
  claim result == @seen(braid) by { seen_is_the_view(self, braid) }

  // A view never makes a crossing up, turns one over, or gives away a fourth leash.
  claim every pass in result {
    traced_passes(braid).has(pass) and @dogs().has(pass.over) and @dogs().has(pass.under)
  }

  pull_tight(passes_of(braid).filter(pass => @sees(pass)))
}

// The same view, built up a crossing at a time.
pub spec fn Trio.seen(self, braid: [Crossing]) -> [Pass] {
  claim has_no_slack(result)

  last = braid.last() else return []
  earlier = braid[..braid.size - 1]
  @seen_after(@seen(earlier), traced_pass(earlier, last))
}

pub spec fn Trio.seen_after(self, passes: [Pass], pass: Pass) -> [Pass] {
  if not @sees(pass) { return passes }
  if passes.last() == pass { passes[..passes.size - 1] } else { passes + [pass] }
}

proof fn seen_is_the_view(trio: Trio, braid: [Crossing]) {
  claim trio.seen(braid) == canceled(traced_passes(braid).filter(pass => trio.sees(pass)))

  if braid.size > 0 { seen_is_the_view(trio, braid[..braid.size - 1]) }
}

// A view as a braid of three lanes.
pub fn Trio.as_braid(self, passes: [Pass]) -> List<Crossing> {
  claim result == @traced_braid(passes)

  var lanes = @dogs(), braid = List<Crossing>()
  for at, pass in passes {
    invariant every lane, dog in lanes { @traced_lane(passes[..at], dog) == lane }

    (over, under) = (pass.over.lane_in(lanes), pass.under.lane_in(lanes))
    braid.push(Crossing { gap: min(over, under), is_left_over: over < under })
    lanes.swap(over, under)
  }

  braid
}

// Which of a view's three lanes a dog is in, after these passes.
pub spec fn Trio.traced_lane(self, passes: [Pass], dog: Dog) -> Int {
  claim 0 <= result < 3

  last = passes.last() else return if dog == @first { 0 } else if dog == @second { 1 } else { 2 }
  former = if dog == last.over { last.under } else if dog == last.under { last.over } else { dog }
  @traced_lane(passes[..passes.size - 1], former)
}

pub spec fn Trio.traced_crossing(self, above: [Pass], pass: Pass) -> Crossing {
  (over, under) = (@traced_lane(above, pass.over), @traced_lane(above, pass.under))
  Crossing { gap: min(over, under), is_left_over: over < under }
}

pub spec fn Trio.traced_braid(self, passes: [Pass]) -> [Crossing] {
  last = passes.last() else return []
  earlier = passes[..passes.size - 1]
  @traced_braid(earlier) + [@traced_crossing(earlier, last)]
}

fn pull_tight(passes: [Pass]) -> List<Pass> {
  claim result == canceled(passes)

  var kept = List<Pass>()
  for pass in passes { add_or_cancel(edit kept, pass) }
  kept
}

// Adds a pass to the end of a view, unless it undoes the one that's there.
pub fn add_or_cancel(edit kept: List<Pass>, pass: Pass) {
  if kept.last() == pass { _ = kept.pop() } else { kept.push(pass) }
}

// What's left when every pair that cancels has gone. The two lemmas below say all that there is to
// say about it, since only one function can satisfy both.
pub spec fn canceled(passes: [Pass]) -> [Pass] {
  claim has_no_slack(result)
  claim every pass in result { passes.has(pass) }

  last = passes.last() else return []
  kept = canceled(passes[..passes.size - 1])
  if kept.last() == last { kept[..kept.size - 1] } else { kept + [last] }
}

pub spec fn has_no_slack(passes: [Pass]) -> Bool {
  every i in 1..passes.size { passes[i - 1] != passes[i] }
}

pub proof fn only_what_cancels_is_removed(passes: [Pass]) {
  require has_no_slack(passes)
  claim canceled(passes) == passes
}

pub proof fn whatever_cancels_is_removed(above: [Pass], pass: Pass, below: [Pass]) {
  claim canceled(above + [pass, pass] + below) == canceled(above + below)
}
