import ./judge { is_untangled }
import ./notation { braid_of, retraced }

expect undone_by(braid_of("2 -2"), 1) == 0
expect undone_by(braid_of("2 -2"), 0) is none
expect undone_by(braid_of("2 2"), 1) is none
expect undone_by(braid_of("1 -2 4 5 2"), 4) == 1
expect undone_by(braid_of("2 3 -2"), 2) is none

expect loose_pairs(braid_of("1 2 5 -2 -1 5")) == [(1, 3), (0, 4)]

expect tightened_along(braid_of("1 2 5 -2 -1"), 2)
  == [braid_of(""), braid_of("1"), braid_of("1 2"), none, braid_of("1 5"), braid_of("5")]

test "lifting the loose pairs off leaves the same tangle, with no more of them" (
  braid: List<Crossing>,
) {
  gone = loose_pairs(braid).flat_map(pair => [pair.0, pair.1])
  var left = List<Crossing>()
  for at, crossing in braid {
    if not gone.has(at) { left.push(crossing) }
  }

  expect is_untangled(braid + retraced(left))
  expect loose_pairs(left).is_empty()
}
