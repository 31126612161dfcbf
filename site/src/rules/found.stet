// How many of a tangle's crossings some views account for.
import ./braid { Crossing, Pass, traced_passes }
import ./trio { Trio }

pub fn crossings_found(tangle: [Crossing], peeks: [Trio]) -> Int {
  claim result == found_by(peeks, tangle)

  // No crossing is counted twice, and they're only all found when for each two leashes, some view
  // that the player has had shows every crossing between them.
  claim 0 <= result <= tangle.size
  claim (result == tangle.size) == every pair in 0..36 {
    crossings = crossings_of(pair, traced_passes(tangle))
    crossings == 0 or any trio in peeks { crossings_of(pair, trio.seen(tangle)) == crossings }
  }

  views = peeks.map(trio => trio.view_of(tangle))
  proof nothing_is_found_twice(peeks, tangle)
  proof views_show_what_is_found(views, peeks, tangle)
  crossings_shown(views)
}

// Adds up the crossings of each pair of leashes, as counted in the view that has the most of them.
pub fn crossings_shown(views: [List<Pass>]) -> Int {
  claim result == range_list(0, 36).sum(pair => most_in(views, pair))

  var most = [0; 36]
  for done, passes in views {
    var counts = [0; 36]
    for at, pass in passes {
      invariant every pair in 0..36 {
        counts[pair] == crossings_of(pair, passes[..at])
          and most[pair] == max(most_in(views[..done], pair), counts[pair])
      }

      pair = 6 * min(Int(pass.over), Int(pass.under)) + max(Int(pass.over), Int(pass.under))
      counts[pair] += 1
      most[pair] = max(most[pair], counts[pair])
    }
  }

  most.sum()
}

// Each two leashes have a number, whichever of them is on top.
pub spec fn pair_of(pass: Pass) -> Int {
  (over, under) = (Int(pass.over), Int(pass.under))
  if over < under { 6 * over + under } else { 6 * under + over }
}

pub spec fn crossings_of(pair: Int, passes: [Pass]) -> Int {
  passes.count(pass => pair_of(pass) == pair)
}

pub spec fn most_in(views: [List<Pass>], pair: Int) -> Int {
  claim result >= 0 and every passes in views { crossings_of(pair, passes) <= result }
  claim result == 0 or any passes in views { crossings_of(pair, passes) == result }

  last = views.last() else return 0
  max(most_in(views[..views.size - 1], pair), crossings_of(pair, last))
}

pub spec fn most_seen_by(trios: [Trio], braid: [Crossing], pair: Int) -> Int {
  claim result >= 0 and every trio in trios { crossings_of(pair, trio.seen(braid)) <= result }
  claim result == 0 or any trio in trios { crossings_of(pair, trio.seen(braid)) == result }

  last = trios.last() else return 0
  max(most_seen_by(trios[..trios.size - 1], braid, pair), crossings_of(pair, last.seen(braid)))
}

pub spec fn found_by(trios: [Trio], braid: [Crossing]) -> Int {
  range_list(0, 36).sum(pair => most_seen_by(trios, braid, pair))
}

pub proof fn views_show_what_is_found(views: [List<Pass>], trios: [Trio], braid: [Crossing]) {
  require views.size == trios.size and every at, trio in trios { views[at] == trio.seen(braid) }
  claim range_list(0, 36).sum(pair => most_in(views, pair)) == found_by(trios, braid)

  sum_same(
    range_list(0, 36),
    pair => most_in(views, pair),
    pair => most_seen_by(trios, braid, pair),
  )
}

pub proof fn nothing_is_found_twice(trios: [Trio], braid: [Crossing]) {
  spec passes = traced_passes(braid)
  claim every pair in 0..36 {
    most_seen_by(trios, braid, pair) <= crossings_of(pair, passes)
  }

  claim 0 <= found_by(trios, braid) <= braid.size
  claim (found_by(trios, braid) == braid.size) == every pair in 0..36 {
    most_seen_by(trios, braid, pair) == crossings_of(pair, passes)
  }

  prove every pair in 0..36 {
    every trio in trios {
      crossings_of(pair, trio.seen(braid)) <= crossings_of(pair, passes)
    }
  } by {
    a_view_adds_no_crossing(trio, braid, pair)
  }

  each_crossing_has_one_pair(passes, 36)
  shortfalls_add_up(
    36,
    pair => most_seen_by(trios, braid, pair),
    pair => crossings_of(pair, passes),
  )
}

proof fn a_view_adds_no_crossing(trio: Trio, braid: [Crossing], pair: Int) {
  claim crossings_of(pair, trio.seen(braid)) <= crossings_of(pair, traced_passes(braid))

  if braid.size > 0 { a_view_adds_no_crossing(trio, braid[..braid.size - 1], pair) }
}

pub proof fn each_crossing_has_one_pair(passes: [Pass], pairs: Int) {
  require 0 <= pairs <= 36
  claim range_list(0, pairs).sum(pair => crossings_of(pair, passes))
    == passes.count(pass => pair_of(pass) < pairs)

  if pairs > 0 { each_crossing_has_one_pair(passes, pairs - 1) }
}

pub proof fn shortfalls_add_up(pairs: Int, part: fn(Int) -> Int, whole: fn(Int) -> Int) {
  require 0 <= pairs <= 36, every pair in 0..pairs { 0 <= part(pair) <= whole(pair) }
  claim 0 <= range_list(0, pairs).sum(part) <= range_list(0, pairs).sum(whole)
  claim (range_list(0, pairs).sum(part) == range_list(0, pairs).sum(whole))
    == every pair in 0..pairs { part(pair) == whole(pair) }

  if pairs > 0 { shortfalls_add_up(pairs - 1, part, whole) }
}
