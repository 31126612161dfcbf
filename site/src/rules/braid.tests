import ./notation { braid_of, initials, retraced, spelled }

expect initials(lineup_after([])) == "ABCDEF"
expect initials(lineup_after(braid_of("1 -2 5"))) == "BCADFE"
expect spelled(passes_of(braid_of("1 -2 5 1"))) == "A/B C/A E/F B/C"
expect all_crossings == braid_of("1 -1 2 -2 3 -3 4 -4 5 -5")

test "in a twist, the two leashes take turns on top" {
  expect spelled(passes_of(braid_of("3 3 3"))) == "C/D D/C C/D"
}

test "retracing a braid makes the same passes backward, and brings the dogs home" (
  braid: List<Crossing>,
) {
  there_and_back = braid + retraced(braid)
  expect passes_of(there_and_back) == passes_of(braid) + passes_of(braid).reversed()
  expect lineup_after(there_and_back) == rail_order
}
