import random
import ./braid { passes_of }
import ./notation { braid_of, retraced, trio_named }
import ./pencil { artin_loops, has_twin, is_untangled_by_artin, narrowed, slow_count }
import ./tangle { Puzzle }

expect is_fair(braid_of("1 -2 3 -4 5"))
expect is_fair(braid_of("1 2 2 -1 3 4 5"))

test "a tangle isn't fair if a view could be tugged tighter" {
  expect is_untangled(braid_of("1 2 1 -2") + retraced(braid_of("2 1")))
  expect not is_fair(braid_of("1 2 1 -2"))
}

test "a tangle isn't fair if some of its crossings show in no view" {
  tangle = braid_of("1 -4 3 -2 1 -2 -3 -5 -3 2 2")
  expect all_trios.all(trio => is_taut(trio, trio.view_of(tangle)))
  expect crossings_shown(all_trios.map(trio => trio.view_of(tangle))) == 9
  expect not is_fair(tangle)
}

test "a tangle isn't fair if a different one has the same twenty views" {
  tangle = braid_of("1 3 3 3 5 -4 5 -4 5 -4 -2")
  expect all_trios.all(trio => is_taut(trio, trio.view_of(tangle)))
  expect crossings_shown(all_trios.map(trio => trio.view_of(tangle))) == 11
  expect not is_fair(tangle)
}

// Every braid of this size in the first three lanes.
fn narrow_braids(size: Int) -> List<List<Crossing>> {
  if size == 0 { return [[]] }
  narrow_braids(size - 1).flat_map(braid => all_crossings[..4].map(crossing => braid + [crossing]))
}

test "a view is taut exactly when no shorter braid hangs the same way" {
  size = each(2..=5)

  // A shorter braid has an even number fewer crossings, and loops can pad it to just two fewer.
  shorter = narrow_braids(size - 2)
  for braid in narrow_braids(size) {
    passes = trio_named("ABC").view_of(braid)
    if passes != passes_of(braid) { continue }
    can_shrink = shorter.any(other => is_untangled(braid + retraced(other)))
    expect is_taut(trio_named("ABC"), passes) == not can_shrink
  }
}

// Adds each crossing in the first few gaps, apart from the one that would make a loop.
fn one_longer(braid: [Crossing], gaps: Int) -> List<List<Crossing>> {
  all_crossings[..2 * gaps]
    .filter(next => braid.last() != next.opposite())
    .map(next => braid + [next])
}

test "a long view is taut exactly when Artin's loops haven't turned up for a shorter one" {
  set_time_limit(120s)
  var braids: List<List<Crossing>> = [[]], shortest = Map<List<List<Int>>, Int>()
  for size in 0..=9 {
    for braid in braids {
      is_shortest = shortest.get_or_insert(artin_loops(braid), size) == size
      expect is_taut(trio_named("ABC"), passes_of(braid)) == is_shortest
    }

    braids = braids.flat_map(braid => one_longer(braid, 2))
  }
}

fn search_finds_twin(tangle: [Crossing]) -> Bool {
  can_mislead(all_trios, tangle, all_trios.map(trio => trio.view_of(tangle)), tangle.size, 0)
}

// Twins first appear at seven crossings. Half of the braids are made as mirror images.
test "the search agrees with sorting every braid of four leashes and seven crossings by its views" {
  set_time_limit(120s)
  var braids = ["1", "2", "3"].map(first => braid_of(first))
  for _ in 1..7 { braids = braids.flat_map(braid => one_longer(braid, 3)) }
  var by_views = Map<List<List<Crossing>>, List<List<Crossing>>>()
  for braid in braids {
    for either in [braid, braid.map(crossing => crossing.opposite())] {
      by_views.get_or_insert(
        ["ABC", "ABD", "ACD", "BCD"].map(dogs => narrowed(trio_named(dogs), either)),
        [],
      ).push(either)
    }
  }

  var twins = 0
  for _, lookalikes in by_views {
    if slow_count(all_trios, lookalikes[0]) < 7 { continue }
    are_twins = Set.of(lookalikes.map(braid => artin_loops(braid))).size > 1
    expect search_finds_twin(lookalikes[0]) == are_twins
    twins += Int(are_twins)
  }

  expect twins == 16
}

// Only a few random braids in a thousand have a twin, so this starts from some that do.
test "the search agrees with rearranging the crossings, on twins and on braids one crossing away" {
  set_time_limit(120s)
  twin = braid_of(
    each(
      "5 5 5 4 -3 4 -3 4",
      "-5 4 -1 -3 -3 -4 5 -4",
      "1 1 -2 -2 3 3 2 2",
      "4 -5 -5 -4 1 2 3 1 -4 -4 -3",
      "2 3 5 1 -4 -4 -5 -3 1 4 4",
      "3 -4 3 -1 3 -2 1 4 -5 -2 1 -4 -2 -1",
      "1 5 -2 3 3 3 5 3 2 -1 4 2 2 -5",
    )
  )
  expect has_twin(all_trios, twin) and not is_fair(twin)
  for at in 0..twin.size {
    for crossing in all_crossings {
      braid = twin[..at] + [crossing] + twin[at + 1..]
      if slow_count(all_trios, braid) == braid.size {
        expect search_finds_twin(braid) == has_twin(all_trios, braid)
      }
    }
  }
}

test "by pencil too, a tangle needs untangling, shows every crossing and has no twin" (
  puzzle: Puzzle,
) {
  tangle = puzzle.tangle()
  expect not is_untangled_by_artin(tangle) and slow_count(all_trios, tangle) == tangle.size
  expect not has_twin(all_trios, tangle)
}

// Takes views away at random for as long as the count stays full, since few views leave most doubt.
test "the braids that fit some peeks agree with a pencil" (puzzle: Puzzle, seed: u32) {
  set_time_limit(120s)
  tangle = puzzle.tangle()
  var rng = random.new(seed), peeks = rng.sample(all_trios, 20)
  expect braids_that_fit(tangle, peeks) == :only_one
  for trio in copy peeks {
    fewer = peeks.filter(other => other != trio)
    if slow_count(fewer, tangle) == tangle.size { peeks = fewer }
  }

  expect braids_that_fit(tangle, peeks)
    == if has_twin(peeks, tangle) { Fit.more_than_one } else { Fit.only_one }
  expect braids_that_fit(tangle, peeks[1..]) is none
}

// This doesn't assume that a braid which fits has the same crossings, or could ever be dealt.
test "the braids that fit agree with sorting every braid of four leashes and six crossings" {
  set_time_limit(120s)
  peeks =
    each("ABC ABD ACD", "ABC ABD BCD", "ABC ACD BCD", "ABD ACD BCD").words().list().map(trio_named)
  var braids: List<List<Crossing>> = [[]]
  for _ in 0..6 {
    braids = braids.flat_map(braid => all_crossings[..6].map(next => braid + [next]))
  }

  var by_views = Map<List<List<Crossing>>, List<List<Crossing>>>()
  for braid in braids {
    by_views.get_or_insert(peeks.map(trio => narrowed(trio, braid)), []).push(braid)
  }

  var answers = Set<Fit?>()
  for _, lookalikes in by_views {
    expected: Fit? = if slow_count(peeks, lookalikes[0]) < 6 {
      none
    } else if Set.of(lookalikes.map(braid => artin_loops(braid))).size > 1 {
      :more_than_one
    } else {
      :only_one
    }

    expect braids_that_fit(lookalikes[0], peeks) == expected
    _ = answers.add(expected)
  }

  expect answers.size == 3
}
