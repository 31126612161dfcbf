import ./braid { all_crossings, lineup_after, rail_order }
import ./notation { braid_of, retraced }
import ./pencil { artin_loops, is_untangled_by_artin }
import ./trio { all_trios }

expect is_untangled([])
expect is_untangled(braid_of("1 3 -1 -3"))
expect is_untangled(braid_of("1 2 1 -2 -1 -2"))
expect is_untangled(braid_of("4 5 -4 -5 -4 5"))
expect not is_untangled(braid_of("1 2 -1 -2"))

test "it isn't enough for the dogs to be back in order" {
  braid = braid_of(each("5 5", "1 -2 1 -2 1 -2", "1 2 3 4 5 ".repeat(6)))
  expect lineup_after(braid) == rail_order
  expect not is_untangled(braid)
}

fn commutator(a: [Crossing], b: [Crossing]) -> List<Crossing> { a + b + retraced(a) + retraced(b) }

test "it isn't enough for every three leashes to hang straight" {
  braid = commutator(commutator(braid_of("1 1"), braid_of("2 1 1 -2")), braid_of("3 2 1 1 -2 -3"))
  expect all_trios.all(trio => trio.view_of(braid).is_empty())
  expect not is_untangled(braid)
}

test "a plait whose coordinates outgrow 128 bits can still be undone" {
  plait = braid_of("1 -2 ".repeat(150))
  expect is_untangled(plait + retraced(plait))
  expect not is_untangled(plait + braid_of("3 3") + retraced(plait))
}

test "the judge agrees with Artin on every braid of four crossings" {
  for n in 0..10_000 {
    braid = [1, 10, 100, 1000].map(unit => all_crossings[n / unit % 10])
    expect is_untangled(braid) == is_untangled_by_artin(braid)
  }
}

// A commutator is often untangled and often nearly so, which a random braid hardly ever is.
test "the judge agrees with Artin on commutators" (
  a: [Crossing; 3],
  b: [Crossing; 2],
  around: [Crossing; 3],
) {
  braid = around[..] + commutator(a, b) + retraced(around)
  expect is_untangled(braid) == is_untangled_by_artin(braid)
}

test "two braids of four crossings have the same shape exactly when Artin says they're the same" {
  var shapes = Set<Shape>(), loops = Set<List<List<Int>>>()
  for n in 0..10_000 {
    braid = [1, 10, 100, 1000].map(unit => all_crossings[n / unit % 10])
    _ = shapes.add(shape_of(braid))
    _ = loops.add(artin_loops(braid))
    expect shapes.size == loops.size
  }
}
