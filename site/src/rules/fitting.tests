import random
import ./braid { all_crossings }
import ./notation { trio_named }
import ./pencil { artin_loops, has_twin, narrowed, slow_count }
import ./tangle { Puzzle }
import ./trio { all_trios }

// Takes views away at random for as long as the count stays full, since few views leave most doubt.
test "the braids that fit some peeks agree with a pencil" (puzzle: Puzzle, seed: u32) {
  set_time_limit(120s)
  tangle = puzzle.tangle()
  var rng = random.new(seed), peeks = rng.sample(all_trios, 20)
  expect braids_that_fit(tangle, peeks) == :only_one
  for trio in copy peeks {
    fewer = peeks.filter(other => other != trio)
    if slow_count(fewer, tangle) == tangle.size { peeks = fewer }
  }

  expect braids_that_fit(tangle, peeks)
    == if has_twin(peeks, tangle) { Fit.more_than_one } else { Fit.only_one }
  expect braids_that_fit(tangle, peeks[1..]) is none
}

// This doesn't assume that a braid which fits has the same crossings, or could ever be dealt.
test "the braids that fit agree with sorting every braid of four leashes and six crossings" {
  set_time_limit(120s)
  peeks =
    each("ABC ABD ACD", "ABC ABD BCD", "ABC ACD BCD", "ABD ACD BCD").words().list().map(trio_named)
  var braids: List<List<Crossing>> = [[]]
  for _ in 0..6 {
    braids = braids.flat_map(braid => all_crossings[..6].map(next => braid + [next]))
  }

  var by_views = Map<List<List<Crossing>>, List<List<Crossing>>>()
  for braid in braids {
    by_views.get_or_insert(peeks.map(trio => narrowed(trio, braid)), []).push(braid)
  }

  var answers = Set<Fit?>()
  for _, lookalikes in by_views {
    expected: Fit? = if slow_count(peeks, lookalikes[0]) < 6 {
      none
    } else if Set.of(lookalikes.map(braid => artin_loops(braid))).size > 1 {
      :more_than_one
    } else {
      :only_one
    }

    expect braids_that_fit(lookalikes[0], peeks) == expected
    _ = answers.add(expected)
  }

  expect answers.size == 3
}
