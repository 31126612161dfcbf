// Trees that grow by the law a(bc) = (ab)(ac). Any two are left branches of trees that can grow
// into the same one, which is what lets leaning.stet compare braids. See Dehornoy, "Braid groups
// and left distributive operations" (1994).

pub spec type Tree = leaf | fork(Tree, Tree)

// How one tree can grow into another.
pub spec type Growth = stay | by_law | via(Growth, Tree, Growth) | branches(Growth, Growth)

pub spec fn Growth.size(self) -> Int {
  claim result >= 1

  match self {
    :via(first, _, second) | :branches(first, second) => first.size() + second.size() + 1
    else => 1
  }
}

pub spec fn grows_by(growth: Growth, start: Tree, end: Tree) -> Bool {
  decreases growth.size()

  match growth {
    :stay => start == end
    :by_law => start is :fork(a, :fork(b, c)) and end == :fork(:fork(a, b), :fork(a, c))
    :via(first, middle, second) => grows_by(first, start, middle) and grows_by(second, middle, end)
    :branches(left, right) =>
      start is :fork(a, b) and end is :fork(c, d) and grows_by(left, a, c) and grows_by(right, b, d)
  }
}

pub spec fn grows(start: Tree, end: Tree) -> Bool {
  opaque
  any growth: Growth { grows_by(growth, start, end) }
}

proof fn by_growth(growth: Growth, start: Tree, end: Tree) {
  require grows_by(growth, start, end)
  claim grows(start, end)
}

proof fn in_two_stages(a: Tree, b: Tree, c: Tree) {
  require grows(a, b) and grows(b, c)

  about grows(a, b), grows(b, c)
  claim grows(a, c)

  prove every first: Growth {
    every second: Growth {
      if grows_by(first, a, b) and grows_by(second, b, c) { grows(a, c) }
    }
  } by {
    by_growth(:via(first, b, second), a, c)
  }
}

proof fn on_both_branches(a: Tree, b: Tree, c: Tree, d: Tree) {
  require grows(a, c) and grows(b, d)
  claim grows(:fork(a, b), :fork(c, d))

  prove every left: Growth {
    every right: Growth {
      if grows_by(left, a, c) and grows_by(right, b, d) { grows(:fork(a, b), :fork(c, d)) }
    }
  } by {
    by_growth(:branches(left, right), :fork(a, b), :fork(c, d))
  }
}

// Puts `a` to the left of each of a tree's leaves.
spec fn spread(a: Tree, tree: Tree) -> Tree {
  :fork(b, c) = tree else return :fork(a, :leaf)
  :fork(spread(a, b), spread(a, c))
}

proof fn fork_spreads(a: Tree, tree: Tree) {
  claim grows(:fork(a, tree), spread(a, tree))

  if tree is :fork(b, c) {
    by_growth(:by_law, :fork(a, tree), :fork(:fork(a, b), :fork(a, c)))
    fork_spreads(a, b)
    fork_spreads(a, c)
    on_both_branches(:fork(a, b), :fork(a, c), spread(a, b), spread(a, c))
  } else {
    by_growth(:stay, :fork(a, tree), spread(a, tree))
  }
}

proof fn spread_keeps_the_law(a: Tree, b: Tree, tree: Tree) {
  claim grows(spread(a, spread(b, tree)), spread(spread(a, b), spread(a, tree)))

  if tree is :fork(c, d) {
    spread_keeps_the_law(a, b, c)
    spread_keeps_the_law(a, b, d)
    on_both_branches(
      spread(a, spread(b, c)),
      spread(a, spread(b, d)),
      spread(spread(a, b), spread(a, c)),
      spread(spread(a, b), spread(a, d)),
    )
  } else {
    fork_spreads(spread(a, b), spread(a, tree))
  }
}

proof fn what_is_spread_grows(a: Tree, b: Tree, tree: Tree) {
  require grows(a, b)
  claim grows(spread(a, tree), spread(b, tree))

  if tree is :fork(c, d) {
    what_is_spread_grows(a, b, c)
    what_is_spread_grows(a, b, d)
    on_both_branches(spread(a, c), spread(a, d), spread(b, c), spread(b, d))
  } else {
    by_growth(:stay, :leaf, :leaf)
    on_both_branches(a, :leaf, b, :leaf)
  }
}

proof fn grows_under_spread(a: Tree, start: Tree, end: Tree) {
  require grows(start, end)
  claim grows(spread(a, start), spread(a, end))

  prove every growth: Growth {
    if grows_by(growth, start, end) { grows(spread(a, start), spread(a, end)) }
  } by {
    spread_grows_the_same_way(a, growth, start, end)
    by_growth(spread_growth(a, growth), spread(a, start), spread(a, end))
  }
}

spec fn spread_growth(a: Tree, growth: Growth) -> Growth {
  match growth {
    :via(first, middle, second) =>
      :via(spread_growth(a, first), spread(a, middle), spread_growth(a, second))
    :branches(left, right) => :branches(spread_growth(a, left), spread_growth(a, right))
    else => growth
  }
}

proof fn spread_grows_the_same_way(a: Tree, growth: Growth, start: Tree, end: Tree) {
  require grows_by(growth, start, end)
  decreases growth.size()
  claim grows_by(spread_growth(a, growth), spread(a, start), spread(a, end))

  if growth is :via(first, middle, second) {
    spread_grows_the_same_way(a, first, start, middle)
    spread_grows_the_same_way(a, second, middle, end)
  } else if growth is :branches(left, right) and start is :fork(b, c) and end is :fork(d, e) {
    spread_grows_the_same_way(a, left, b, d)
    spread_grows_the_same_way(a, right, c, e)
  }
}

// In a year, a tree grows everywhere that it can.
spec fn next_year(tree: Tree) -> Tree {
  :fork(a, b) = tree else return :leaf
  spread(next_year(a), next_year(b))
}

spec fn aged(tree: Tree, years: Int) -> Tree {
  if years <= 0 { tree } else { next_year(aged(tree, years - 1)) }
}

proof fn grows_in_a_year(tree: Tree) {
  claim grows(tree, next_year(tree))

  if tree is :fork(a, b) {
    grows_in_a_year(a)
    grows_in_a_year(b)
    on_both_branches(a, b, next_year(a), next_year(b))
    fork_spreads(next_year(a), next_year(b))
  } else {
    by_growth(:stay, tree, tree)
  }
}

proof fn still_grows_next_year(start: Tree, end: Tree) {
  require grows(start, end)
  claim grows(next_year(start), next_year(end))

  prove every growth: Growth {
    if grows_by(growth, start, end) { grows(next_year(start), next_year(end)) }
  } by {
    growth_next_year(growth, start, end)
  }
}

proof fn growth_next_year(growth: Growth, start: Tree, end: Tree) {
  require grows_by(growth, start, end)
  decreases growth.size()
  claim grows(next_year(start), next_year(end))

  match growth {
    :stay => by_growth(:stay, next_year(start), next_year(end))
    :by_law => if start is :fork(a, :fork(b, c)) {
      spread_keeps_the_law(next_year(a), next_year(b), next_year(c))
    }
    :via(first, middle, second) => {
      growth_next_year(first, start, middle)
      growth_next_year(second, middle, end)
    }
    :branches(left, right) => if start is :fork(a, b) and end is :fork(c, d) {
      growth_next_year(left, a, c)
      growth_next_year(right, b, d)
      what_is_spread_grows(next_year(a), next_year(c), next_year(b))
      grows_under_spread(next_year(c), next_year(b), next_year(d))
    }
  }
}

proof fn still_grows_later(start: Tree, end: Tree, years: Int) {
  require grows(start, end)
  claim grows(aged(start, years), aged(end, years))

  if years > 0 {
    still_grows_later(start, end, years - 1)
    still_grows_next_year(aged(start, years - 1), aged(end, years - 1))
  }
}

proof fn grows_with_age(tree: Tree, years: Int, more: Int) {
  require years >= 0 and more >= 0
  claim aged(aged(tree, years), more) == aged(tree, years + more)
  claim grows(aged(tree, years), aged(tree, years + more))

  if more > 0 {
    grows_with_age(tree, years, more - 1)
    grows_in_a_year(aged(tree, years + more - 1))
  } else {
    by_growth(:stay, aged(tree, years), aged(tree, years))
  }
}

proof fn branches_age_with_the_tree(a: Tree, b: Tree, years: Int) {
  claim grows(:fork(aged(a, years), aged(b, years)), aged(:fork(a, b), years))

  if years > 0 {
    branches_age_with_the_tree(a, b, years - 1)
    still_grows_next_year(
      :fork(aged(a, years - 1), aged(b, years - 1)),
      aged(:fork(a, b), years - 1),
    )
    fork_spreads(aged(a, years), aged(b, years))
  } else {
    by_growth(:stay, :fork(a, b), :fork(a, b))
  }
}

// However a tree grows, enough years would have taken it further.
spec fn years_to_overtake(growth: Growth, start: Tree, end: Tree) -> Int {
  require grows_by(growth, start, end)
  decreases growth.size()
  claim result >= 0 and grows(end, aged(start, result))

  if growth is :via(first, middle, second) {
    (early, late) =
      (years_to_overtake(first, start, middle), years_to_overtake(second, middle, end))
    proof still_grows_later(middle, aged(start, early), late)
    proof grows_with_age(start, early, late)
    early + late
  } else if growth is :branches(left, right) and start is :fork(a, b) and end is :fork(c, d) {
    (on_left, on_right) = (years_to_overtake(left, a, c), years_to_overtake(right, b, d))
    years = on_left + on_right
    proof {
      grows_with_age(a, on_left, on_right)
      grows_with_age(b, on_right, on_left)
      on_both_branches(c, d, aged(a, years), aged(b, years))
      branches_age_with_the_tree(a, b, years)
    }

    years
  } else if growth is :by_law and start is :fork(a, :fork(b, c)) {
    proof {
      (x, y, z) = (next_year(a), next_year(b), next_year(c))
      grows_in_a_year(:fork(a, b))
      grows_in_a_year(:fork(a, c))
      on_both_branches(:fork(a, b), :fork(a, c), spread(x, y), spread(x, z))
      fork_spreads(y, z)
      grows_under_spread(x, :fork(y, z), spread(y, z))
      in_two_stages(end, spread(x, :fork(y, z)), next_year(start))
    }

    1
  } else {
    proof by_growth(:stay, end, start)
    0
  }
}

// Whether two trees can grow into the same one.
pub spec fn can_meet(a: Tree, b: Tree) -> Bool {
  opaque
  any end: Tree { grows(a, end) and grows(b, end) }
}

proof fn meet_at(a: Tree, b: Tree, end: Tree) {
  require grows(a, end) and grows(b, end)
  claim can_meet(a, b)
}

// A leaf, with this many more leaves to its left.
pub spec fn comb(teeth: Int) -> Tree {
  if teeth <= 0 { :leaf } else { :fork(:leaf, comb(teeth - 1)) }
}

pub spec fn height(tree: Tree) -> Int {
  claim result >= 0

  :fork(a, b) = tree else return 0
  max(height(a), height(b)) + 1
}

// A long enough comb swallows any tree that's put to its left, as if that were just a leaf.
pub proof fn comb_swallows(tree: Tree, teeth: Int) {
  require teeth >= height(tree)
  claim can_meet(:fork(tree, comb(teeth)), comb(teeth + 1))

  (shorter, same, longer) = (comb(teeth - 1), comb(teeth), comb(teeth + 1))
  if tree is :fork(a, b) {
    (nested, spread_out) = (Tree.fork(a, :fork(b, shorter)), Tree.fork(tree, :fork(a, shorter)))
    comb_swallows(a, teeth - 1)
    comb_swallows(b, teeth - 1)
    comb_swallows(a, teeth)
    right_branches_meet(tree, :fork(a, shorter), same)
    right_branches_meet(a, :fork(b, shorter), same)
    by_growth(:by_law, nested, spread_out)
    by_growth(:stay, spread_out, spread_out)
    meet_at(spread_out, nested, spread_out)
    meet_through(:fork(tree, same), spread_out, nested)
    meet_through(:fork(tree, same), nested, :fork(a, same))
    meet_through(:fork(tree, same), :fork(a, same), longer)
  } else {
    by_growth(:stay, longer, longer)
    meet_at(longer, longer, longer)
  }
}

pub proof fn meeting_is_mutual(a: Tree, b: Tree) {
  require can_meet(a, b)

  about can_meet(a, b)
  claim can_meet(b, a)
}

proof fn right_branches_meet(left: Tree, a: Tree, b: Tree) {
  require can_meet(a, b)
  claim can_meet(:fork(left, a), :fork(left, b))

  by_growth(:stay, left, left)
  prove every end: Tree {
    if grows(a, end) and grows(b, end) { can_meet(:fork(left, a), :fork(left, b)) }
  } by {
    on_both_branches(left, a, left, end)
    on_both_branches(left, b, left, end)
    meet_at(:fork(left, a), :fork(left, b), :fork(left, end))
  }
}

pub proof fn meet_through(a: Tree, b: Tree, c: Tree) {
  require can_meet(a, b) and can_meet(b, c)
  claim can_meet(a, c)

  prove every one: Tree {
    every other: Tree {
      if grows(a, one) and grows(b, one) and grows(b, other) and grows(c, other) { can_meet(a, c) }
    }
  } by {
    offshoots_meet(a, one, b, other, c)
  }
}

proof fn offshoots_meet(a: Tree, one: Tree, b: Tree, other: Tree, c: Tree) {
  require grows(a, one) and grows(b, one) and grows(b, other) and grows(c, other)
  claim can_meet(a, c)

  prove every first: Growth {
    every second: Growth {
      if grows_by(first, b, one) and grows_by(second, b, other) { can_meet(a, c) }
    }
  } by {
    (few, more) = (years_to_overtake(first, b, one), years_to_overtake(second, b, other))
    grows_with_age(b, few, more)
    grows_with_age(b, more, few)
    meet_at(a, c, aged(b, few + more))
  }
}
