import ./braid { all_crossings, lineup_after, rail_order }
import ./notation { braid_of, retraced }
import ./trio { all_trios }

expect is_untangled([])
expect is_untangled(braid_of("1 3 -1 -3"))
expect is_untangled(braid_of("1 2 1 -2 -1 -2"))
expect is_untangled(braid_of("4 5 -4 -5 -4 5"))
expect not is_untangled(braid_of("1 2 -1 -2"))

test "it isn't enough for the dogs to be back in order" {
  braid = braid_of(each("5 5", "1 -2 1 -2 1 -2", "1 2 3 4 5 ".repeat(6)))
  expect lineup_after(braid) == rail_order
  expect not is_untangled(braid)
}

fn commutator(a: [Crossing], b: [Crossing]) -> List<Crossing> { a + b + retraced(a) + retraced(b) }

test "it isn't enough for every three leashes to hang straight" {
  braid = commutator(commutator(braid_of("1 1"), braid_of("2 1 1 -2")), braid_of("3 2 1 1 -2 -3"))
  expect all_trios.all(trio => trio.view_of(braid).is_empty())
  expect not is_untangled(braid)
}

test "a plait whose coordinates outgrow 128 bits can still be undone" {
  plait = braid_of("1 -2 ".repeat(150))
  expect is_untangled(plait + retraced(plait))
  expect not is_untangled(plait + braid_of("3 3") + retraced(plait))
}

// Artin's own test follows a loop around each leash, as a word in a free group. It has nothing in
// common with the coordinates, but its words grow too fast for the page to use it.
fn is_untangled_by_artin(braid: [Crossing]) -> Bool {
  start: List<List<Int>> = [[1], [2], [3], [4], [5], [6]]
  var loops = copy start
  for crossing in braid {
    (a, b) = (copy loops[crossing.gap], copy loops[crossing.gap + 1])
    loops[crossing.gap] = if crossing.is_left_over { reduced(a + b + inverse(a)) } else { b }
    loops[crossing.gap + 1] = if crossing.is_left_over { a } else { reduced(inverse(b) + a + b) }
  }

  loops == start
}

fn inverse(word: [Int]) -> List<Int> { word.reversed().map(letter => -letter) }

fn reduced(word: [Int]) -> List<Int> {
  var kept = List<Int>()
  for letter in word {
    if kept.last() == -letter { _ = kept.pop() } else { kept.push(letter) }
  }

  kept
}

test "the judge agrees with Artin on every braid of four crossings" {
  for n in 0..10_000 {
    braid = [1, 10, 100, 1000].map(unit => all_crossings[n / unit % 10])
    expect is_untangled(braid) == is_untangled_by_artin(braid)
  }
}

// A commutator is often untangled and often nearly so, which a random braid hardly ever is.
test "the judge agrees with Artin on commutators" (
  a: [Crossing; 3],
  b: [Crossing; 2],
  around: [Crossing; 3],
) {
  braid = around[..] + commutator(a, b) + retraced(around)
  expect is_untangled(braid) == is_untangled_by_artin(braid)
}
