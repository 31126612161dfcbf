import ./fairness { is_fair }
import ./notation { braid_of, one_longer, trio_named }
import ./pencil { artin_loops, has_twin, narrowed, slow_count }
import ./trio { all_trios }

fn search_finds_twin(tangle: [Crossing]) -> Bool {
  can_mislead(all_trios, tangle, all_trios.map(trio => trio.view_of(tangle)), tangle.size, 0)
}

// Twins first appear at seven crossings. Half of the braids are made as mirror images.
test "the search agrees with sorting every braid of four leashes and seven crossings by its views" {
  set_time_limit(120s)
  var braids = ["1", "2", "3"].map(first => braid_of(first))
  for _ in 1..7 { braids = braids.flat_map(braid => one_longer(braid, 3)) }
  var by_views = Map<List<List<Crossing>>, List<List<Crossing>>>()
  for braid in braids {
    for either in [braid, braid.map(crossing => crossing.opposite())] {
      by_views.get_or_insert(
        ["ABC", "ABD", "ACD", "BCD"].map(dogs => narrowed(trio_named(dogs), either)),
        [],
      ).push(either)
    }
  }

  var twins = 0
  for _, lookalikes in by_views {
    if slow_count(all_trios, lookalikes[0]) < 7 { continue }
    are_twins = Set.of(lookalikes.map(braid => artin_loops(braid))).size > 1
    expect search_finds_twin(lookalikes[0]) == are_twins
    twins += Int(are_twins)
  }

  expect twins == 16
}

// Only a few random braids in a thousand have a twin, so this starts from some that do.
test "the search agrees with rearranging the crossings, on twins and on braids one crossing away" {
  set_time_limit(120s)
  twin = braid_of(
    each(
      "5 5 5 4 -3 4 -3 4",
      "-5 4 -1 -3 -3 -4 5 -4",
      "1 1 -2 -2 3 3 2 2",
      "4 -5 -5 -4 1 2 3 1 -4 -4 -3",
      "2 3 5 1 -4 -4 -5 -3 1 4 4",
      "3 -4 3 -1 3 -2 1 4 -5 -2 1 -4 -2 -1",
      "1 5 -2 3 3 3 5 3 2 -1 4 2 2 -5",
    )
  )
  expect has_twin(all_trios, twin) and not is_fair(twin)
  for at in 0..twin.size {
    for crossing in all_crossings {
      braid = twin[..at] + [crossing] + twin[at + 1..]
      if slow_count(all_trios, braid) == braid.size {
        expect search_finds_twin(braid) == has_twin(all_trios, braid)
      }
    }
  }
}
