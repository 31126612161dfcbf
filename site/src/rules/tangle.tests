import ./braid { passes_of }
import ./judge { is_untangled }
import ./notation { braid_of }

test "a tangle is fair, needs untangling, and has all six dogs in it" {
  walk = each(Walk.all)
  for number in 1..=20 {
    tangle = Puzzle { walk, number }.tangle()
    expect is_fair(tangle) and not is_untangled(tangle)
    expect Set.of(passes_of(tangle).flat_map(pass => [pass.over, pass.under])).size == 6
    for at in 1..tangle.size { expect tangle[at] != tangle[at - 1].opposite() }
  }
}

// Links and saved games name a tangle by its number, so a change here would spoil them.
test "a number always gives the same tangle" {
  expect Puzzle { walk: :stroll, number: 1 }.tangle() == braid_of("-3 -4 1 2 -5")
  expect Puzzle { walk: :stroll, number: 2 }.tangle() == braid_of("-1 -4 -2 3 5")
  expect Puzzle { walk: :walkies, number: 1 }.tangle() == braid_of("-2 5 -1 4 5 -2 -3 -2")
  expect Puzzle { walk: :zoomies, number: 1 }.tangle() == braid_of("2 5 -3 -2 -1 -2 -2 5 5 -4 3")
}
