import ./braid { all_crossings, passes_of }
import ./judge { is_untangled }
import ./notation { braid_of, one_longer, retraced, trio_named }
import ./pencil { artin_loops, has_twin, is_untangled_by_artin, slow_count }
import ./tangle { Puzzle }

expect is_fair(braid_of("1 -2 3 -4 5"))
expect is_fair(braid_of("1 2 2 -1 3 4 5"))

test "a tangle isn't fair if a view could be tugged tighter" {
  expect is_untangled(braid_of("1 2 1 -2") + retraced(braid_of("2 1")))
  expect not is_fair(braid_of("1 2 1 -2"))
}

test "a tangle isn't fair if some of its crossings show in no view" {
  tangle = braid_of("1 -4 3 -2 1 -2 -3 -5 -3 2 2")
  expect all_trios.all(trio => is_taut(trio, trio.view_of(tangle)))
  expect crossings_shown(all_trios.map(trio => trio.view_of(tangle))) == 9
  expect not is_fair(tangle)
}

test "a tangle isn't fair if a different one has the same twenty views" {
  tangle = braid_of("1 3 3 3 5 -4 5 -4 5 -4 -2")
  expect all_trios.all(trio => is_taut(trio, trio.view_of(tangle)))
  expect crossings_shown(all_trios.map(trio => trio.view_of(tangle))) == 11
  expect not is_fair(tangle)
}

// Every braid of this size in the first three lanes.
fn narrow_braids(size: Int) -> List<List<Crossing>> {
  if size == 0 { return [[]] }
  narrow_braids(size - 1).flat_map(braid => all_crossings[..4].map(crossing => braid + [crossing]))
}

test "a view is taut exactly when no shorter braid hangs the same way" {
  size = each(2..=5)

  // A shorter braid has an even number fewer crossings, and loops can pad it to just two fewer.
  shorter = narrow_braids(size - 2)
  for braid in narrow_braids(size) {
    passes = trio_named("ABC").view_of(braid)
    if passes != passes_of(braid) { continue }
    can_shrink = shorter.any(other => is_untangled(braid + retraced(other)))
    expect is_taut(trio_named("ABC"), passes) == not can_shrink
  }
}

test "a long view is taut exactly when Artin's loops haven't turned up for a shorter one" {
  set_time_limit(120s)
  var braids: List<List<Crossing>> = [[]], shortest = Map<List<List<Int>>, Int>()
  for size in 0..=9 {
    for braid in braids {
      is_shortest = shortest.get_or_insert(artin_loops(braid), size) == size
      expect is_taut(trio_named("ABC"), passes_of(braid)) == is_shortest
    }

    braids = braids.flat_map(braid => one_longer(braid, 2))
  }
}

test "by pencil too, a tangle needs untangling, shows every crossing and has no twin" (
  puzzle: Puzzle,
) {
  tangle = puzzle.tangle()
  expect not is_untangled_by_artin(tangle) and slow_count(all_trios, tangle) == tangle.size
  expect not has_twin(all_trios, tangle)
}
