// Any braid can be worked until it's straight or it leans, which means that all the crossings in
// its leftmost gap are the same. See Dehornoy, "Braid groups and left distributive operations"
// (1994).
import ./grafting { as_row, graft, growing_keeps_the_braid, row_braid, tree_braid }
import ./one_way { made_one_way }
import ./trees { Growth, Tree, comb, comb_swallows, grows, grows_by, height, meet_through }
import ./wide {
  WideBraid, WideCrossing, alike, by_staying, cancel_above, left_over, shift_both, shifted,
  undoing_twice, undone, work,
}

pub spec fn leans(braid: [WideCrossing], way: WideCrossing) -> Bool {
  braid.has(way) and every crossing in braid { crossing.gap > way.gap or crossing == way }
}

pub spec fn is_straight_or_leans(braid: [WideCrossing]) -> Bool {
  braid.size == 0 or any way in braid { leans(braid, way) }
}

// Whether `b` is like `a` with a braid below it that's straight or leans.
pub spec fn compare(a: [WideCrossing], b: [WideCrossing]) -> Bool {
  opaque
  any extra: WideBraid {
    is_straight_or_leans(extra.crossings) and alike(a + extra.crossings, b)
  }
}

proof fn compare_by(a: [WideCrossing], extra: WideBraid, b: [WideCrossing]) {
  require is_straight_or_leans(extra.crossings), alike(a + extra.crossings, b)
  claim compare(a, b)
}

pub proof fn every_braid_can_lean(braid: [WideCrossing]) {
  require every crossing in braid { crossing.gap < 5 }
  claim compare([], braid)

  (twists, worked) = made_one_way(braid, 5)
  (a, b) = (row_braid(as_row(twists)), row_braid(as_row(worked)))
  rows_compare(as_row(twists), as_row(worked))
  prove every extra: WideBraid {
    if is_straight_or_leans(extra.crossings) and alike(a + extra.crossings, b) {
      compare([], braid)
    }
  } by {
    work(twists + extra.crossings).change([], twists, a, extra.crossings).reach(a + extra.crossings)
    cancel_above(twists, extra.crossings, braid)
    compare_by([], extra, braid)
  }
}

// The first trees whose braids differ settle it, since the later ones are further right.
proof fn rows_compare(one: [Tree], other: [Tree]) {
  require one.size == other.size
  claim compare(row_braid(one), row_braid(other))

  if one.size == 0 {
    by_staying([])
    compare_by(row_braid(one), WideBraid { crossings: [] }, row_braid(other))
    return
  }

  (a, b) = (tree_braid(one[0]), tree_braid(other[0]))
  (below_a, below_b) = (row_braid(one[1..]), row_braid(other[1..]))
  rows_compare(one[1..], other[1..])
  share_a_trunk(one[0], other[0])
  prove every tree: Tree {
    if is_on_trunk(a, tree) and is_on_trunk(b, tree) {
      compare(a + shifted(below_a), b + shifted(below_b))
    }
  } by {
    compare_with_rest(a, below_a, between(a, b, tree), b, below_b)
  }
}

spec fn is_straight_or_leans_first(braid: [WideCrossing]) -> Bool {
  braid.size == 0 or leans(braid, left_over(0)) or leans(braid, left_over(0).opposite())
}

proof fn compare_with_rest(
  a: [WideCrossing],
  below_a: [WideCrossing],
  extra: [WideCrossing],
  b: [WideCrossing],
  below_b: [WideCrossing],
) {
  require alike(a + extra, b), is_straight_or_leans_first(extra), compare(below_a, below_b)
  claim compare(a + shifted(below_a), b + shifted(below_b))

  (rest_a, rest_b) = (shifted(below_a), shifted(below_b))
  if extra.size > 0 {
    whole = undone(rest_a) + extra + rest_b
    undoing_twice(rest_a)
    work(a + rest_a + whole)
      .change(a, rest_a + undone(rest_a), [], extra + rest_b)
      .change([], a + extra, b, rest_b)
      .reach(b + rest_b)
    way = if leans(extra, left_over(0)) { left_over(0) } else { left_over(0).opposite() }
    still_leans_among(undone(rest_a), extra, rest_b, way)
    compare_by(a + rest_a, WideBraid { crossings: whole }, b + rest_b)
    return
  }

  prove every lower: WideBraid {
    if is_straight_or_leans(lower.crossings) and alike(below_a + lower.crossings, below_b) {
      compare(a + rest_a, b + rest_b)
    }
  } by {
    whole = shifted(lower.crossings)
    shift_both(below_a + lower.crossings, below_b)
    work(a + rest_a + whole)
      .change(a, shifted(below_a + lower.crossings), rest_b, [])
      .change([], a + extra, b, rest_b)
      .reach(b + rest_b)
    still_leans_when_shifted(lower.crossings)
    compare_by(a + rest_a, WideBraid { crossings: whole }, b + rest_b)
  }
}

proof fn still_leans_among(
  above: [WideCrossing],
  braid: [WideCrossing],
  below: [WideCrossing],
  way: WideCrossing,
) {
  require leans(braid, way)
  require every crossing in above { crossing.gap > way.gap }
  require every crossing in below { crossing.gap > way.gap }
  claim leans(above + braid + below, way) and is_straight_or_leans(above + braid + below)
}

proof fn still_leans_when_shifted(braid: [WideCrossing]) {
  require is_straight_or_leans(braid)
  claim is_straight_or_leans(shifted(braid))

  prove every at, way in braid {
    if leans(braid, way) { leans(shifted(braid), shifted(braid)[at]) }
  }
}

// Whether a braid is like this tree's, or its left branch's, or that one's left branch's and so on.
spec fn is_on_trunk(braid: [WideCrossing], tree: Tree) -> Bool {
  alike(braid, tree_braid(tree)) or (tree is :fork(left, _) and is_on_trunk(braid, left))
}

// What takes a braid from the trunk to the whole tree's. It's made of grafts, so it leans.
spec fn grafts_after(braid: [WideCrossing], tree: Tree) -> [WideCrossing] {
  require is_on_trunk(braid, tree)
  claim alike(braid + result, tree_braid(tree))
  claim result.size == 0 or leans(result, left_over(0))

  if alike(braid, tree_braid(tree)) { return [] }
  :fork(left, right) = tree else return []
  (earlier, last) = (grafts_after(braid, left), graft(tree_braid(left), tree_braid(right)))
  proof work(braid + (earlier + last))
    .change([], braid + earlier, tree_braid(left), last)
    .reach(tree_braid(tree))
  earlier + last
}

spec fn between(a: [WideCrossing], b: [WideCrossing], tree: Tree) -> [WideCrossing] {
  require is_on_trunk(a, tree), is_on_trunk(b, tree)
  claim alike(a + result, b) and is_straight_or_leans_first(result)

  if alike(b, tree_braid(tree)) { return grafts_after(a, tree) }
  if tree is :fork(left, _) and is_on_trunk(a, left) { return between(a, b, left) }
  grafts = grafts_after(b, tree)
  proof {
    undoing_twice(grafts)
    work(a + undone(grafts))
      .change([], a, b + grafts, undone(grafts))
      .change(b, grafts + undone(grafts), [], [])
      .reach(b)
    prove every at, crossing in grafts {
      undone(grafts)[grafts.size - 1 - at] == crossing.opposite()
    }
  }

  undone(grafts)
}

proof fn share_a_trunk(a: Tree, b: Tree) {
  claim any tree: Tree {
    is_on_trunk(tree_braid(a), tree) and is_on_trunk(tree_braid(b), tree)
  }

  teeth = height(a) + height(b)
  (over_a, over_b) = (Tree.fork(a, comb(teeth)), Tree.fork(b, comb(teeth)))
  comb_swallows(a, teeth)
  comb_swallows(b, teeth)
  meet_through(over_a, comb(teeth + 1), over_b)
  by_staying(tree_braid(a))
  by_staying(tree_braid(b))
  prove every tree: Tree {
    if grows(over_a, tree) and grows(over_b, tree) {
      is_on_trunk(tree_braid(a), tree) and is_on_trunk(tree_braid(b), tree)
    }
  } by {
    stays_on_trunk(tree_braid(a), over_a, tree)
    stays_on_trunk(tree_braid(b), over_b, tree)
  }
}

proof fn stays_on_trunk(braid: [WideCrossing], start: Tree, end: Tree) {
  require is_on_trunk(braid, start), grows(start, end)
  claim is_on_trunk(braid, end)

  prove every growth: Growth {
    if grows_by(growth, start, end) { is_on_trunk(braid, end) }
  } by {
    trunk_through_growth(braid, growth, start, end)
  }
}

proof fn trunk_through_growth(braid: [WideCrossing], growth: Growth, start: Tree, end: Tree) {
  require is_on_trunk(braid, start), grows_by(growth, start, end)
  decreases growth.size()
  claim is_on_trunk(braid, end)

  if alike(braid, tree_braid(start)) {
    growing_keeps_the_braid(growth, start, end)
  } else if growth is :via(first, middle, second) {
    trunk_through_growth(braid, first, start, middle)
    trunk_through_growth(braid, second, middle, end)
  } else if growth is :branches(left, _) and start is :fork(a, _) and end is :fork(b, _) {
    trunk_through_growth(braid, left, a, b)
  }
}
