// Gives each tree a braid, which stays the same as the tree grows, and shows that any one-way braid
// is a row of such trees.
import ./one_way { is_one_way }
import ./trees { Growth, Tree, grows_by }
import ./wide {
  WideCrossing, alike, by_sliding, by_staying, cancel_below, left_over, retracing_undoes,
  shift_both, shifted, slips_past, undone, work,
}

pub spec fn tree_braid(tree: Tree) -> [WideCrossing] {
  :fork(left, right) = tree else return []
  tree_braid(left) + graft(tree_braid(left), tree_braid(right))
}

// What a fork adds below its left branch. It has just one crossing in the first gap.
pub spec fn graft(left: [WideCrossing], right: [WideCrossing]) -> [WideCrossing] {
  shifted(right) + [left_over(0)] + undone(shifted(left))
}

// This is all that the proofs below need to know about a fork's braid.
spec fn is_fork(fork: [WideCrossing], left: [WideCrossing], right: [WideCrossing]) -> Bool {
  alike(fork + shifted(left), left + shifted(right) + [left_over(0)])
}

proof fn forks(left: Tree, right: Tree) {
  claim is_fork(tree_braid(:fork(left, right)), tree_braid(left), tree_braid(right))

  (fork, a, b) = (tree_braid(:fork(left, right)), tree_braid(left), tree_braid(right))
  end = a + shifted(b) + [left_over(0)]
  retracing_undoes(shifted(a))
  work(fork + shifted(a)).change(end, undone(shifted(a)) + shifted(a), [], []).reach(end)
}

pub proof fn growing_keeps_the_braid(growth: Growth, start: Tree, end: Tree) {
  require grows_by(growth, start, end)
  decreases growth.size()
  claim alike(tree_braid(start), tree_braid(end))

  match growth {
    :stay => by_staying(tree_braid(start))
    :by_law => if start is :fork(a, :fork(b, c)) {
      (ab, ac, bc) = (Tree.fork(a, b), Tree.fork(a, c), Tree.fork(b, c))
      forks(a, b)
      forks(a, c)
      forks(b, c)
      forks(a, bc)
      forks(ab, ac)
      nested_fork(tree_braid(start), tree_braid(a), tree_braid(bc), tree_braid(b), tree_braid(c))
      spread_fork(
        tree_braid(end),
        tree_braid(ab),
        tree_braid(ac),
        tree_braid(a),
        tree_braid(b),
        tree_braid(c),
      )
      cancel_below(tree_braid(start), tree_braid(end), tail(tree_braid(a), tree_braid(b)))
    }
    :via(first, middle, second) => {
      growing_keeps_the_braid(first, start, middle)
      growing_keeps_the_braid(second, middle, end)
    }
    :branches(left, right) => if start is :fork(a, b) and end is :fork(c, d) {
      growing_keeps_the_braid(left, a, c)
      growing_keeps_the_braid(right, b, d)
      forks(a, b)
      forks(c, d)
      forks_are_alike(
        tree_braid(start),
        tree_braid(a),
        tree_braid(b),
        tree_braid(end),
        tree_braid(c),
        tree_braid(d),
      )
    }
  }
}

proof fn forks_are_alike(
  ab: [WideCrossing],
  a: [WideCrossing],
  b: [WideCrossing],
  cd: [WideCrossing],
  c: [WideCrossing],
  d: [WideCrossing],
) {
  require is_fork(ab, a, b), is_fork(cd, c, d), alike(a, c), alike(b, d)
  claim alike(ab, cd)

  first = [left_over(0)]
  shift_both(a, c)
  shift_both(b, d)
  work(ab + shifted(a))
    .change([], ab + shifted(a), a + shifted(b) + first, [])
    .change([], a, c, shifted(b) + first)
    .change(c, shifted(b), shifted(d), first)
    .change([], c + shifted(d) + first, cd + shifted(c), [])
    .change(cd, shifted(c), shifted(a), [])
    .reach(cd + shifted(a))
  cancel_below(ab, cd, shifted(a))
}

// With this below them, a(bc) and (ab)(ac) both work into `abreast`.
spec fn tail(a: [WideCrossing], b: [WideCrossing]) -> [WideCrossing] {
  shifted(a + shifted(b) + [left_over(0)])
}

spec fn abreast(a: [WideCrossing], b: [WideCrossing], c: [WideCrossing]) -> [WideCrossing] {
  a + shifted(b) + shifted(shifted(c)) + [left_over(1), left_over(0), left_over(1)]
}

proof fn nested_fork(
  whole: [WideCrossing],
  a: [WideCrossing],
  bc: [WideCrossing],
  b: [WideCrossing],
  c: [WideCrossing],
) {
  require is_fork(whole, a, bc), is_fork(bc, b, c)
  claim alike(whole + tail(a, b), abreast(a, b, c))

  (first, second, far_b) = ([left_over(0)], [left_over(1)], shifted(shifted(b)))
  slips_past(left_over(0), far_b)
  shift_both(bc + shifted(b), b + shifted(c) + first)
  work(whole + tail(a, b))
    .change([], whole + shifted(a), a + shifted(bc) + first, far_b + second)
    .change(a + shifted(bc), first + far_b, far_b + first, second)
    .change(a, shifted(bc + shifted(b)), tail(b, c), first + second)
    .reach(abreast(a, b, c))
}

proof fn spread_fork(
  whole: [WideCrossing],
  ab: [WideCrossing],
  ac: [WideCrossing],
  a: [WideCrossing],
  b: [WideCrossing],
  c: [WideCrossing],
) {
  require is_fork(whole, ab, ac), is_fork(ab, a, b), is_fork(ac, a, c)
  claim alike(whole + tail(a, b), abreast(a, b, c))

  (first, second) = ([left_over(0)], [left_over(1)])
  (far_a, far_c) = (shifted(shifted(a)), shifted(shifted(c)))
  shift_both(ab + shifted(a), a + shifted(b) + first)
  shift_both(ac + shifted(a), a + shifted(c) + first)
  slips_past(left_over(0), far_a)
  slips_past(left_over(0), far_c)
  by_sliding(first + second + first, second + first + second)
  work(whole + tail(a, b))
    .change(whole, tail(a, b), shifted(ab + shifted(a)), [])
    .change([], whole + shifted(ab), ab + shifted(ac) + first, far_a)
    .change(ab + shifted(ac), first + far_a, far_a + first, [])
    .change(ab, shifted(ac + shifted(a)), tail(a, c), first)
    .change([], ab + shifted(a), a + shifted(b) + first, far_c + second + first)
    .change(a + shifted(b), first + far_c, far_c + first, second + first)
    .change(a + shifted(b) + far_c, first + second + first, second + first + second, [])
    .reach(abreast(a, b, c))
}

// Each tree's braid comes below the last, and one lane further right.
pub spec fn row_braid(row: [Tree]) -> [WideCrossing] {
  first = row.first() else return []
  tree_braid(first) + shifted(row_braid(row[1..]))
}

pub spec fn as_row(braid: [WideCrossing]) -> [Tree] {
  require is_one_way(braid, 5)
  claim result.size == 6 and alike(braid, row_braid(result))

  last = braid.last() else {
    bare: [Tree] = [:leaf, :leaf, :leaf, :leaf, :leaf, :leaf]
    proof leaves_have_no_crossings(bare)
    proof work(braid).reach(row_braid(bare))
    return bare
  }

  earlier = braid[..braid.size - 1]
  row = as_row(earlier)
  after = crossed_row(row, last.gap)
  proof work(braid)
    .change([], earlier, row_braid(row), [last])
    .change([], row_braid(row) + [left_over(last.gap)], row_braid(after), [])
    .reach(row_braid(after))
  after
}

proof fn leaves_have_no_crossings(row: [Tree]) {
  require every tree in row { tree == :leaf }
  claim row_braid(row).size == 0

  if row.size > 0 { leaves_have_no_crossings(row[1..]) }
}

// A crossing turns the trees a and b on either side of its gap into ab and a.
spec fn crossed_row(row: [Tree], gap: Int) -> [Tree] {
  require 0 <= gap < row.size - 1
  claim result.size == row.size and alike(row_braid(row) + [left_over(gap)], row_braid(result))

  (a, crossing) = (tree_braid(row[0]), [left_over(gap)])
  if gap > 0 {
    rest = crossed_row(row[1..], gap - 1)
    after = [row[0]] + rest
    proof {
      before = row_braid(row[1..]) + [left_over(gap - 1)]
      shift_both(before, row_braid(rest))
      work(row_braid(row) + crossing)
        .change(a, shifted(before), shifted(row_braid(rest)), [])
        .reach(row_braid(after))
    }

    return after
  }

  fork = Tree.fork(row[0], row[1])
  after = [fork, row[0]] + row[2..]
  proof {
    (b, far) = (tree_braid(row[1]), shifted(shifted(row_braid(row[2..]))))
    forks(row[0], row[1])
    slips_past(left_over(0), far)
    first_two(row)
    first_two(after)
    work(row_braid(row) + crossing)
      .change(a + shifted(b), far + crossing, crossing + far, [])
      .change([], a + shifted(b) + crossing, tree_braid(fork) + shifted(a), far)
      .reach(row_braid(after))
  }

  after
}

proof fn first_two(row: [Tree]) {
  require row.size >= 2
  claim row_braid(row)
    == tree_braid(row[0]) + shifted(tree_braid(row[1])) + shifted(shifted(row_braid(row[2..])))
}
