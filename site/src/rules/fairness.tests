import ./braid { passes_of }
import ./notation { braid_of, retraced, trio_named }

expect is_fair(braid_of("1 -2 3 -4 5"))
expect is_fair(braid_of("1 2 2 -1 3 4 5"))

test "a tangle isn't fair if a view could be tugged tighter" {
  expect is_untangled(braid_of("1 2 1 -2") + retraced(braid_of("2 1")))
  expect not is_fair(braid_of("1 2 1 -2"))
}

test "a tangle isn't fair if some of its crossings show in no view" {
  tangle = braid_of("1 -4 3 -2 1 -2 -3 -5 -3 2 2")
  expect all_trios.all(trio => is_taut(trio, trio.view_of(tangle)))
  expect crossings_shown(all_trios.map(trio => trio.view_of(tangle))) == 9
  expect not is_fair(tangle)
}

test "a tangle isn't fair if a different one has the same twenty views" {
  tangle = braid_of("1 3 3 3 5 -4 5 -4 5 -4 -2")
  expect all_trios.all(trio => is_taut(trio, trio.view_of(tangle)))
  expect crossings_shown(all_trios.map(trio => trio.view_of(tangle))) == 11
  expect not is_fair(tangle)
}

// Every braid of this size in the first three lanes.
fn narrow_braids(size: Int) -> List<List<Crossing>> {
  if size == 0 { return [[]] }
  narrow_braids(size - 1).flat_map(braid => all_crossings[..4].map(crossing => braid + [crossing]))
}

test "a view is taut exactly when no shorter braid hangs the same way" {
  size = each(2..=5)

  // A shorter braid has an even number fewer crossings, and loops can pad it to just two fewer.
  shorter = narrow_braids(size - 2)
  for braid in narrow_braids(size) {
    passes = trio_named("ABC").view_of(braid)
    if passes != passes_of(braid) { continue }
    can_shrink = shorter.any(other => is_untangled(braid + retraced(other)))
    expect is_taut(trio_named("ABC"), passes) == not can_shrink
  }
}
