import random
import ./notation { initials, trio_named, trios_named }
import ./pencil { count_fitting, fitting_braids, slow_count, slow_trio }
import ./tangle { Puzzle, Walk }

fn next_peek(walk: Walk, number: Int, peeks: Str) -> Text {
  trio = trio_to_peek_at(Puzzle { walk, number }.tangle(), trios_named(peeks)) else return "none"
  initials(trio.dogs())
}

test next_peek {
  :stroll, 1, ""                              => "ABD"
  :stroll, 1, "ABD"                           => "CDE"
  :stroll, 1, "ABD CDE"                       => "ACF"
  :stroll, 1, "ABD CDE ACF"                   => "none"
  :squirrel, 3, "ABD ABE CEF BCE ACE"         => "CDE"
  :squirrel, 3, "ABD ABE CEF BCE ACE CDE"     => "DEF"
  :squirrel, 3, "ABD ABE CEF BCE ACE CDE DEF" => "none"
}

test "of two trios that each leave two of four braids, the first is named" {
  tangle = Puzzle { walk: :squirrel, number: 7 }.tangle()
  peeks = trios_named("ABD CEF CDE BEF ABC")
  braids = fitting_braids(peeks, tangle)
  expect count_fitting(braids, peeks, tangle) == 4
  expect all_trios.filter(trio => count_fitting(braids, [trio], tangle) <= 2)
    == trios_named("BCD BCF")
  expect trio_to_peek_at(tangle, peeks) == trio_named("BCD")
}

// Takes views away at random for as long as the count stays full, since few views leave most doubt.
fn sparse_peeks(tangle: [Crossing], seed: u32) -> List<Trio> {
  var rng = random.new(seed), peeks = rng.sample(all_trios, 20)
  for trio in copy peeks {
    fewer = peeks.filter(other => other != trio)
    if slow_count(fewer, tangle) == tangle.size { peeks = fewer }
  }

  peeks
}

test "the trios to peek at agree with a pencil" (puzzle: Puzzle, seed: u32) {
  set_time_limit(120s)
  tangle = puzzle.tangle()
  var peeks = sparse_peeks(tangle, seed)
  for made in 0..peeks.size {
    expect trio_to_peek_at(tangle, peeks[..made]) == slow_trio(peeks[..made], tangle)
  }

  loop {
    trio = trio_to_peek_at(tangle, peeks)
    expect trio == slow_trio(peeks, tangle)
    peeks.push(trio else break)
  }
}
