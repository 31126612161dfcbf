import ./notation { braid_of, initials, spelled, trio_named }

expect all_trios.size == 20 and Set.of(all_trios).size == 20
expect trio_of([:fig, :alfie, :dot]) == Trio { first: :alfie, second: :dot, third: :fig }
expect trio_of([:fig, :alfie, :fig]) is none
expect trio_of([:alfie, :biscuit, :coco, :dot]) is none

fn seen(dogs: Str, braid: Str) -> Text { spelled(trio_named(dogs).view_of(braid_of(braid))) }

test "a view has only its own leashes' crossings, in order" {
  expect seen("ABC", "1 -2 5 1") == "A/B C/A B/C"
  expect seen("AEF", "1 -2 5 1") == "E/F"
  expect seen("ADE", "1 -2 5 1") == ""
}

test "a twist doesn't cancel" { expect seen("ABF", "1 1") == "A/B B/A" }

test "a loop lifts off once the leash that held it has vanished" {
  expect seen("ABC", "1 2 2 -1") == "A/B A/C C/A A/B"
  expect seen("ABD", "1 2 2 -1") == ""
}

test "one pair that cancels can free another" { expect seen("ABC", "1 2 3 3 -2 -1") == "" }

// This model works by places and not by names. It cuts three leashes out, closes up their lanes,
// and strikes out opposite neighbors until there are none.
fn slow_view(trio: Trio, braid: [Crossing]) -> List<Pass> {
  var is_kept = Dog.all.map(dog => trio.dogs().has(dog)), narrow = List<Crossing>()
  for crossing in braid {
    if is_kept[crossing.gap] and is_kept[crossing.gap + 1] {
      narrow.push(Crossing { ..crossing, gap: is_kept[..crossing.gap].count(kept => kept) })
    }

    is_kept.swap(crossing.gap, crossing.gap + 1)
  }

  var at = 1
  while at < narrow.size {
    if narrow[at] == narrow[at - 1].opposite() {
      narrow.remove_range(at - 1, at + 1)
      at = 0
    }

    at += 1
  }

  dogs = trio.dogs()
  passes_of(narrow).map(pass => Pass { over: dogs[Int(pass.over)], under: dogs[Int(pass.under)] })
}

test "every view matches a model that cuts the other leashes out" (braid: List<Crossing>) {
  for trio in all_trios { expect trio.view_of(braid) == slow_view(trio, braid) }
}
