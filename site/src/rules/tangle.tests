import ./braid { passes_of }
import ./judge { is_untangled }

test "a tangle needs untangling, and has all six dogs in it" {
  walk = each(Walk.all)
  for number in 1..=20 {
    tangle = Puzzle { walk, number }.tangle()
    expect not is_untangled(tangle)
    expect Set.of(passes_of(tangle).flat_map(pass => [pass.over, pass.under])).size == 6
    for at in 1..tangle.size { expect tangle[at] != tangle[at - 1].opposite() }
  }
}
