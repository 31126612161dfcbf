import ./notation { braid_of, initials, spelled, trio_named }
import ./pencil { slow_view }

expect all_trios.size == 20 and Set.of(all_trios).size == 20
expect trio_of([:fig, :alfie, :dot]) == Trio { first: :alfie, second: :dot, third: :fig }
expect trio_of([:fig, :alfie, :fig]) is none
expect trio_of([:alfie, :biscuit, :coco, :dot]) is none

fn seen(dogs: Str, braid: Str) -> Text { spelled(trio_named(dogs).view_of(braid_of(braid))) }

test "a view has only its own leashes' crossings, in order" {
  expect seen("ABC", "1 -2 5 1") == "A/B C/A B/C"
  expect seen("AEF", "1 -2 5 1") == "E/F"
  expect seen("ADE", "1 -2 5 1") == ""
}

test "a twist doesn't cancel" { expect seen("ABF", "1 1") == "A/B B/A" }

test "a loop lifts off once the leash that held it has vanished" {
  expect seen("ABC", "1 2 2 -1") == "A/B A/C C/A A/B"
  expect seen("ABD", "1 2 2 -1") == ""
}

test "one pair that cancels can free another" { expect seen("ABC", "1 2 3 3 -2 -1") == "" }

test "every view matches a model that cuts the other leashes out" (braid: List<Crossing>) {
  for trio in all_trios { expect trio.view_of(braid) == slow_view(trio, braid) }
}
