// Slow, plain ways to work things out, as a player might with a pencil. Tests compare the rules
// with these, so they use the rules' types and none of their functions.
import ./advice { Advice }
import ./braid { Crossing, Dog, Pass, all_crossings }
import ./trio { Trio, all_trios }

// This model works by places and not by names. It cuts three leashes out, closes up their lanes,
// and strikes out opposite neighbors until there are none.
pub fn narrowed(trio: Trio, braid: [Crossing]) -> List<Crossing> {
  var is_kept = Dog.all.map(dog => [trio.first, trio.second, trio.third].has(dog))
  var narrow = List<Crossing>()
  for crossing in braid {
    if is_kept[crossing.gap] and is_kept[crossing.gap + 1] {
      narrow.push(Crossing { ..crossing, gap: is_kept[..crossing.gap].count(kept => kept) })
    }

    is_kept.swap(crossing.gap, crossing.gap + 1)
  }

  var at = 1
  while at < narrow.size {
    (upper, lower) = (narrow[at - 1], narrow[at])
    if upper.gap == lower.gap and upper.is_left_over != lower.is_left_over {
      narrow.remove_range(at - 1, at + 1)
      at = 0
    }

    at += 1
  }

  narrow
}

pub fn slow_view(trio: Trio, braid: [Crossing]) -> List<Pass> {
  var dogs = [trio.first, trio.second, trio.third], passes = List<Pass>()
  for crossing in narrowed(trio, braid) {
    (left, right) = (dogs[crossing.gap], dogs[crossing.gap + 1])
    (over, under) = if crossing.is_left_over { (left, right) } else { (right, left) }
    passes.push(Pass { over, under })
    dogs.swap(crossing.gap, crossing.gap + 1)
  }

  passes
}

// Returns how many crossings a view has, how many of them the calls undo, and how many they add.
pub fn slow_ticks(trio: Trio, tangle: [Crossing], calls: [Crossing]) -> (Int, Int, Int) {
  (shown, now) = (narrowed(trio, tangle), narrowed(trio, tangle + calls))
  if is_untangled_by_artin(now) { return (shown.size, shown.size, 0) }
  var undone = 0
  while not now.starts_with(shown[..shown.size - undone]) { undone += 1 }
  (shown.size, undone, now.size - (shown.size - undone))
}

// Names each crossing in the views, as in "the second between Alfie and Dot", and counts the names.
pub fn slow_count(trios: [Trio], braid: [Crossing]) -> Int {
  var names = Set<(List<Dog>, Int)>()
  for trio in trios {
    pairs = slow_view(trio, braid)
      .map(pass => Dog.all.filter(dog => dog == pass.over or dog == pass.under))
    for at, pair in pairs {
      _ = names.add((pair, pairs[..at].count(other => other == pair)))
    }
  }

  names.size
}

// For each two dogs, how many times their leashes cross with the left one on top, and the right.
fn tally(braid: [Crossing]) -> List<Int> {
  var dogs = [0, 1, 2, 3, 4, 5], counts = List.filled(72, 0)
  for crossing in braid {
    (left, right) = (dogs[crossing.gap], dogs[crossing.gap + 1])
    counts[12 * min(left, right) + 2 * max(left, right) + Int(crossing.is_left_over)] += 1
    dogs.swap(crossing.gap, crossing.gap + 1)
  }

  counts
}

// Every braid that's made of the same crossings between the same dogs, in any order. This works
// from the rail down, and takes neither of the search's shortcuts. Two braids are only counted as
// one if each lane meets the same crossings in the same order.
fn rearrangements(tangle: [Crossing]) -> List<List<Crossing>> {
  stock = tally(tangle)
  var braids: List<List<Crossing>> = [[]]
  for _ in tangle {
    var longer = Map<List<List<Crossing>>, List<Crossing>>()
    for braid in braids.flat_map(start => all_crossings.map(crossing => start + [crossing])) {
      used = tally(braid)
      is_overdrawn = any kind in 0..stock.size { used[kind] > stock[kind] }
      if is_overdrawn { continue }
      lanes = List.filled_by(6, lane => braid.filter(crossing => 0 <= lane - crossing.gap <= 1))
      longer[lanes] = braid
    }

    braids = longer.values()
  }

  braids
}

fn slow_views(trios: [Trio], braid: [Crossing]) -> List<List<Crossing>> {
  trios.map(trio => narrowed(trio, braid))
}

// Whether a different braid of the same size has the same views. If every crossing shows in one of
// them, that braid has to have the same crossings.
pub fn has_twin(trios: [Trio], tangle: [Crossing]) -> Bool {
  (views, loops) = (slow_views(trios, tangle), artin_loops(tangle))
  rearrangements(tangle)
    .any(other => artin_loops(other) != loops and slow_views(trios, other) == views)
}

// Every way of drawing a braid that fits, once the peeks have found every crossing.
pub fn fitting_braids(peeks: [Trio], tangle: [Crossing]) -> List<List<Crossing>> {
  views = slow_views(peeks, tangle)
  rearrangements(tangle).filter(other => slow_views(peeks, other) == views)
}

// How many really different braids, out of these, draw the tangle's views of some trios.
pub fn count_fitting(braids: [List<Crossing>], trios: [Trio], tangle: [Crossing]) -> Int {
  fitting = braids.filter(other => slow_views(trios, other) == slow_views(trios, tangle))
  Set.of(fitting.map(other => artin_loops(other))).size
}

// The trio that a sniff's first two rules name, if either applies.
fn slow_trio(peeks: [Trio], tangle: [Crossing]) -> Trio? {
  unseen = all_trios.filter(trio => not peeks.has(trio))
  if slow_count(peeks, tangle) < tangle.size {
    counts = unseen.map(trio => slow_count(peeks + [trio], tangle))
    return unseen[try counts.find(try counts.max())]
  }

  braids = fitting_braids(peeks, tangle)
  if count_fitting(braids, peeks, tangle) == 1 { return none }
  left = unseen.map(trio => count_fitting(braids, [trio], tangle))
  unseen[try left.find(try left.min())]
}

// Strikes out two calls that cancel with only other dogs' calls between them, until there are none.
fn uncanceled(calls: [Crossing]) -> List<Crossing> {
  for lower, call in calls {
    for upper in reverse 0..lower {
      if calls[upper].gap == call.gap and calls[upper].is_left_over != call.is_left_over {
        return uncanceled(calls[..upper] + calls[upper + 1..lower] + calls[lower + 1..])
      }

      if (calls[upper].gap - call.gap).abs() < 2 { break }
    }
  }

  calls.list()
}

// Whether this many more calls, or fewer, can leave these views hanging straight. It tries calls in
// every order, and only gives up where there are more crossings to clear than calls.
fn can_clear(peeks: [Trio], braid: [Crossing], calls: Int, edit failed: Set<Position>) -> Bool {
  crossings = slow_count(peeks, braid)
  if crossings > calls { return false }
  if crossings == 0 { return true }
  if not failed.add((slow_views(peeks, braid), artin_loops(braid), calls)) { return false }
  for call in all_crossings {
    if can_clear(peeks, braid + [call], calls - 1, edit failed) { return true }
  }

  false
}

type Position = (List<List<Crossing>>, List<List<Int>>, Int)

// A sniff's five rules, one after another.
pub fn slow_advice(tangle: [Crossing], peeks: [Trio], calls: [Crossing]) -> Advice {
  if slow_trio(peeks, tangle) is some(trio) { return :peek(trio) }
  for kept in reverse 0..=calls.size {
    braid = tangle + calls[..kept]
    if is_untangled_by_artin(braid) { return :drop_hedge(kept) }
    calls_left = tangle.size - uncanceled(calls[..kept]).size
    for call in all_crossings {
      var failed = Set<Position>()
      if can_clear(peeks, braid + [call], calls_left - 1, edit failed) { return :call(kept, call) }
    }
  }

  panic("going back the way the tangle came is always a way")
}

// Artin's own test follows a loop around each leash, as a word in a free group. It has nothing in
// common with the coordinates, but its words grow too fast for the page to use it.
pub fn is_untangled_by_artin(braid: [Crossing]) -> Bool { artin_loops(braid) == artin_loops([]) }

// Two braids have the same loops exactly when one can be worked into the other.
pub fn artin_loops(braid: [Crossing]) -> List<List<Int>> {
  var loops: List<List<Int>> = [[1], [2], [3], [4], [5], [6]]
  for crossing in braid {
    (a, b) = (copy loops[crossing.gap], copy loops[crossing.gap + 1])
    loops[crossing.gap] = if crossing.is_left_over { reduced(a + b + inverse(a)) } else { b }
    loops[crossing.gap + 1] = if crossing.is_left_over { a } else { reduced(inverse(b) + a + b) }
  }

  loops
}

fn inverse(word: [Int]) -> List<Int> { word.reversed().map(letter => -letter) }

fn reduced(word: [Int]) -> List<Int> {
  var kept = List<Int>()
  for letter in word {
    if kept.last() == -letter { _ = kept.pop() } else { kept.push(letter) }
  }

  kept
}
