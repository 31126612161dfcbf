// Braids of any number of leashes. The proof that only a real untangling wins has to borrow spare
// leashes to the right of the six.
import ../braid { Crossing }
import ../moves { Move, Moves, can_be_straightened, is_slide, straightens }

pub spec data WideCrossing { gap: Int, is_left_over: Bool } where gap >= 0

// This lets `any` and `every` go over braids of any length.
pub spec data WideBraid { crossings: [WideCrossing] }

pub spec fn left_over(gap: Int) -> WideCrossing {
  require gap >= 0

  WideCrossing { gap, is_left_over: true }
}

pub spec fn WideCrossing.opposite(self) -> WideCrossing {
  WideCrossing { gap: @gap, is_left_over: not @is_left_over }
}

pub spec fn WideCrossing.shifted(self) -> WideCrossing {
  WideCrossing { gap: @gap + 1, is_left_over: @is_left_over }
}

pub spec fn widened(braid: [Crossing]) -> [WideCrossing] {
  braid.map(crossing => WideCrossing { gap: crossing.gap, is_left_over: crossing.is_left_over })
}

// The same braid, one lane further right.
pub spec fn shifted(braid: [WideCrossing]) -> [WideCrossing] {
  braid.map(crossing => crossing.shifted())
}

// Goes back the way that a braid came.
pub spec fn undone(braid: [WideCrossing]) -> [WideCrossing] {
  claim result.size == braid.size
  claim every at, crossing in result { crossing == braid[braid.size - 1 - at].opposite() }

  last = braid.last() else return []
  [last.opposite()] + undone(braid[..braid.size - 1])
}

// These are the three slides of moves.stet.
pub spec fn is_wide_slide(from: [WideCrossing], to: [WideCrossing]) -> Bool {
  match from {
    [a, b] => (b == a.opposite() and to == []) or ((a.gap - b.gap).abs() >= 2 and to == [b, a])
    [a, b, c] =>
      c == a and (a.gap - b.gap).abs() == 1 and a.is_left_over == b.is_left_over and to == [b, a, b]
    else => false
  }
}

// How one braid can be worked into another.
pub spec type Route =
  | stay
  | slide
  | back(Route)
  | via(Route, [WideCrossing], Route)
  | within([WideCrossing], [WideCrossing], Route, [WideCrossing], [WideCrossing])

pub spec fn leads(route: Route, start: [WideCrossing], end: [WideCrossing]) -> Bool {
  match route {
    :stay => start == end
    :slide => is_wide_slide(start, end)
    :back(inner) => leads(inner, end, start)
    :via(first, middle, second) => leads(first, start, middle) and leads(second, middle, end)
    :within(above, from, inner, to, below) =>
      start == above + from + below and end == above + to + below and leads(inner, from, to)
  }
}

pub spec fn alike(a: [WideCrossing], b: [WideCrossing]) -> Bool {
  opaque
  any route: Route { leads(route, a, b) }
}

proof fn by_route(route: Route, a: [WideCrossing], b: [WideCrossing]) {
  require leads(route, a, b)
  claim alike(a, b)
}

pub proof fn by_staying(a: [WideCrossing]) {
  claim alike(a, a)

  by_route(:stay, a, a)
}

pub proof fn by_sliding(a: [WideCrossing], b: [WideCrossing]) {
  require is_wide_slide(a, b)
  claim alike(a, b)

  by_route(:slide, a, b)
}

pub proof fn by_going_back(a: [WideCrossing], b: [WideCrossing]) {
  require alike(a, b)

  about alike(a, b)
  claim alike(b, a)

  prove every route: Route {
    if leads(route, a, b) { alike(b, a) }
  } by {
    by_route(:back(route), b, a)
  }
}

pub proof fn by_way_of(a: [WideCrossing], b: [WideCrossing], c: [WideCrossing]) {
  require alike(a, b) and alike(b, c)

  about alike(a, b), alike(b, c)
  claim alike(a, c)

  prove every first: Route {
    every second: Route {
      if leads(first, a, b) and leads(second, b, c) { alike(a, c) }
    }
  } by {
    by_route(:via(first, b, second), a, c)
  }
}

proof fn by_reworking(
  above: [WideCrossing],
  from: [WideCrossing],
  to: [WideCrossing],
  below: [WideCrossing],
) {
  require alike(from, to)
  claim alike(above + from + below, above + to + below)

  (start, end) = (above + from + below, above + to + below)
  prove every route: Route {
    if leads(route, from, to) { alike(start, end) }
  } by {
    by_route(:within(above, from, route, to, below), start, end)
  }
}

// A braid that's being worked into another, as in `work(a).change(…).change(…).reach(b)`.
pub spec data Work { start: [WideCrossing], now: [WideCrossing] }

pub spec fn work(start: [WideCrossing]) -> Work {
  claim alike(result.start, result.now)

  proof by_staying(start)

  Work { start, now: start }
}

// Changes one stretch of the braid.
pub spec fn Work.change(
  self,
  above: [WideCrossing],
  from: [WideCrossing],
  to: [WideCrossing],
  below: [WideCrossing],
) -> Work {
  require alike(@start, @now), @now == above + from + below, alike(from, to)
  claim alike(result.start, result.now)

  proof by_reworking(above, from, to, below)

  Work { start: @start, now: above + to + below }
}

pub proof fn Work.reach(self, end: [WideCrossing]) {
  require alike(@start, @now), @now == end
  claim alike(@start, end)
}

pub proof fn shift_both(a: [WideCrossing], b: [WideCrossing]) {
  require alike(a, b)
  claim alike(shifted(a), shifted(b))

  prove every route: Route {
    if leads(route, a, b) { alike(shifted(a), shifted(b)) }
  } by {
    shift_route(route, a, b)
  }
}

proof fn shift_route(route: Route, a: [WideCrossing], b: [WideCrossing]) {
  require leads(route, a, b)
  claim alike(shifted(a), shifted(b))

  match route {
    :stay => by_staying(shifted(a))
    :slide => by_sliding(shifted(a), shifted(b))
    :back(inner) => shift_route(inner, b, a)
    :via(first, middle, second) => {
      shift_route(first, a, middle)
      shift_route(second, middle, b)
    }
    :within(above, from, inner, to, below) => {
      shift_route(inner, from, to)
      work(shifted(a))
        .change(shifted(above), shifted(from), shifted(to), shifted(below))
        .reach(shifted(b))
    }
  }
}

pub proof fn retracing_undoes(braid: [WideCrossing]) {
  claim alike(undone(braid) + braid, [])

  if braid.last() is some(last) {
    earlier = braid[..braid.size - 1]
    retracing_undoes(earlier)
    by_sliding([last.opposite(), last], [])
    work(undone(braid) + braid)
      .change([last.opposite()], undone(earlier) + earlier, [], [last])
      .change([], [last.opposite(), last], [], [])
      .reach([])
  } else {
    by_staying([])
  }
}

// A crossing slips past a whole braid that it shares no leash with.
pub proof fn slips_past(crossing: WideCrossing, braid: [WideCrossing]) {
  require every other in braid { (other.gap - crossing.gap).abs() >= 2 }
  claim alike([crossing] + braid, braid + [crossing])

  if braid.last() is some(last) {
    earlier = braid[..braid.size - 1]
    slips_past(crossing, earlier)
    by_sliding([crossing, last], [last, crossing])
    work([crossing] + braid)
      .change([], [crossing] + earlier, earlier + [crossing], [last])
      .change(earlier, [crossing, last], [last, crossing], [])
      .reach(braid + [crossing])
  } else {
    work([crossing] + braid).reach(braid + [crossing])
  }
}

pub proof fn undoing_twice(braid: [WideCrossing]) {
  claim undone(undone(braid)) == braid and alike(braid + undone(braid), [])

  retracing_undoes(undone(braid))
}

pub proof fn cancel_above(above: [WideCrossing], a: [WideCrossing], b: [WideCrossing]) {
  require alike(above + a, above + b)
  claim alike(a, b)

  back = undone(above)
  retracing_undoes(above)
  work(a)
    .change([], [], back + above, a)
    .change(back, above + a, above + b, [])
    .change([], back + above, [], b)
    .reach(b)
}

pub proof fn cancel_below(a: [WideCrossing], b: [WideCrossing], below: [WideCrossing]) {
  require alike(a + below, b + below)
  claim alike(a, b)

  back = undone(below)
  undoing_twice(below)
  work(a)
    .change(a, [], below + back, [])
    .change([], a + below, b + below, back)
    .change(b, below + back, [], [])
    .reach(b)
}

// Takes one side of a slide off the end of a braid, a crossing at a time.
pub proof fn spell_out(above: [WideCrossing], stretch: [WideCrossing]) {
  require 2 <= stretch.size <= 3

  spec (one, two, all) = (above + [stretch[0]], above + [stretch[0], stretch[1]], above + stretch)
  claim one.last() == stretch[0] and one[..one.size - 1] == above
  claim two.last() == stretch[1] and two[..two.size - 1] == one
  claim if stretch.size == 2 {
    all == two
  } else {
    all.last() == stretch[2] and all[..all.size - 1] == two
  }
}

pub proof fn moves_work_among_spare_leashes(braid: [Crossing]) {
  require can_be_straightened(braid)
  claim alike(widened(braid), [])

  prove every moves: Moves {
    if straightens(moves.list, braid) { alike(widened(braid), []) }
  } by {
    widen_moves(moves.list, braid)
  }
}

proof fn widen_moves(moves: [Move], braid: [Crossing]) {
  require straightens(moves, braid)
  claim alike(widened(braid), [])

  if moves.first() is some(move) {
    (from, to, after) = (widened(move.from), widened(move.to), move.above + move.to + move.below)
    widen_moves(moves[1..], after)
    if is_slide(move.from, move.to) { by_sliding(from, to) } else { by_sliding(to, from) }
    work(widened(braid))
      .change(widened(move.above), from, to, widened(move.below))
      .reach(widened(after))
  } else {
    work(widened(braid)).reach([])
  }
}
