import ./notation { braid_of, trio_named }
import ./pencil { slow_count }

fn found(braid: Str, peeks: Str) -> Int {
  crossings_found(braid_of(braid), peeks.words().list().map(trio_named))
}

// In the last four, Alfie goes over Biscuit and back, and only Coco keeps that from lifting off.
test found {
  "1 -2 5 1", ""        => 0
  "1 -2 5 1", "ABC ABD" => 3
  "1 -2 5 1", "ABC AEF" => 4
  "1 2 2 -1", "ABD"     => 0
  "1 2 2 -1", "ABD ACD" => 2
  "1 2 2 -1", "ABC ABD" => 4
  "1 2 2 -1", "ABD ABC" => 4
}

test "the count agrees with a pencil" (braid: List<Crossing>, peeks: List<Trio>) {
  expect crossings_found(braid, peeks) == slow_count(peeks, braid)
}
