// A view, which goes by the dogs' names, hangs as the three leashes do when they're cut out by
// their places.
part of progress

proof fn a_view_hangs_as_its_leashes_do(trio: Trio, braid: [Crossing], rest: [Crossing]) {
  claim can_be_straightened(trio.traced_braid(trio.seen(braid)) + rest)
    == can_be_straightened(cut_out(trio, braid) + rest)

  if braid.size == 0 { return }
  (earlier, last) = (braid[..braid.size - 1], braid[braid.size - 1])
  (before, after, pass) = (trio.seen(earlier), trio.seen(braid), traced_pass(earlier, last))
  if not trio.sees(pass) {
    a_view_hangs_as_its_leashes_do(trio, earlier, rest)
    return
  }

  crossing = Crossing { ..last, gap: leashes_left_of(trio, earlier, last.gap) }
  a_view_keeps_the_order(trio, earlier, last.gap)
  a_view_keeps_the_order(trio, earlier, last.gap + 1)
  prove trio.traced_crossing(before, pass) == crossing
  a_view_hangs_as_its_leashes_do(trio, earlier, [crossing] + rest)
  if before.last() == pass {
    (above, pair) = (trio.traced_braid(after), [crossing.opposite(), crossing])
    prove trio.traced_braid(before) + ([crossing] + rest) == above + pair + rest
    one_more_move(Move { above, from: pair, to: [], below: rest })
    one_more_move(Move { above, from: [], to: pair, below: rest })
  } else {}
}

proof fn a_view_keeps_the_order(trio: Trio, braid: [Crossing], lane: Int) {
  require 0 <= lane < 6, trio.has(traced_dog(braid, lane))
  claim trio.traced_lane(trio.seen(braid), traced_dog(braid, lane))
    == leashes_left_of(trio, braid, lane)

  if braid.last() is some(last) {
    earlier = braid[..braid.size - 1]
    prove every other in 0..6 {
      if trio.has(traced_dog(earlier, other)) {
        trio.traced_lane(trio.seen(earlier), traced_dog(earlier, other))
          == leashes_left_of(trio, earlier, other)
      }
    } by {
      a_view_keeps_the_order(trio, earlier, other)
    }

    a_crossing_moves_two_leashes(trio, braid, lane)
  }
}

proof fn a_crossing_moves_two_leashes(trio: Trio, braid: [Crossing], lane: Int) {
  require braid.size > 0, 0 <= lane <= 6

  spec (earlier, gap) = (braid[..braid.size - 1], braid[braid.size - 1].gap)
  spec (left, right) =
    (Int(trio.has(traced_dog(earlier, gap))), Int(trio.has(traced_dog(earlier, gap + 1))))
  spec outside = leashes_left_of(trio, earlier, gap)
  claim leashes_left_of(trio, earlier, gap + 1) == outside + left
  claim leashes_left_of(trio, earlier, gap + 2) == outside + left + right
  claim leashes_left_of(trio, braid, lane)
    == if lane == gap + 1 { outside + right } else { leashes_left_of(trio, earlier, lane) }

  cases gap
}

proof fn cut_out_is_what_is_kept(trio: Trio, braid: [Crossing]) {
  spec dogs = [trio.first, trio.second, trio.third]
  claim every lane in 0..=6 {
    kept_before(dogs, widened(braid), lane) == leashes_left_of(trio, braid, lane)
  }

  claim kept(dogs, widened(braid)) == cut_out(trio, braid)

  if braid.size > 0 {
    cut_out_is_what_is_kept(trio, braid[..braid.size - 1])
    a_crossing_moves_two_leashes(trio, braid, 0)
    prove every lane in 0..=6 {
      kept_before(dogs, widened(braid), lane) == leashes_left_of(trio, braid, lane)
    } by {
      a_crossing_moves_two_leashes(trio, braid, lane)
    }
  }
}
