import ./notation { braid_of, trios_named, written }
import ./pencil { narrowed }

fn ways(trios: Str, braid: Str, size: Int) -> List<Text> {
  ways_to_clear(trios_named(trios), braid_of(braid), size).map(way => written(way))
}

expect ways("ABC", "1 -2", 2) == ["2 -1"]
expect ways("ABC", "1 -2", 1) == []
expect ways("ABC", "1 -1", 0) == [""]
expect ways("ABC DEF", "5 1", 2) == ["-1 -5"]

// Alfie's and Coco's leashes are in no view together, so Biscuit may go back past either first.
expect ways("ABD BCD", "1 1 2 2", 4) == ["-1 -1 -2 -2", "-2 -2 -1 -1"]

test "the ways agree with trying every three calls" (braid: [Crossing; 3], trios: [Trio; 4]) {
  var clearing = List<List<Crossing>>()
  for n in 0..1000 {
    calls = [100, 10, 1].map(unit => all_crossings[n / unit % 10])
    is_in_order = calls[1].gap >= calls[0].gap - 1 and calls[2].gap >= calls[1].gap - 1
    if is_in_order and trios.all(trio => narrowed(trio, braid[..] + calls).is_empty()) {
      clearing.push(calls)
    }
  }

  expect ways_to_clear(trios, braid, 3) == clearing
}
