import random
import ./braid { Gap, all_crossings }
import ./notation { braid_of, initials, retraced, trio_named, trios_named }
import ./pencil { count_fitting, fitting_braids, is_untangled_by_artin, slow_advice, slow_count }
import ./tangle { Puzzle, Walk }

fn next_peek(walk: Walk, number: Int, peeks: Str) -> Text {
  some(:peek(trio)) =
    advice_for(Puzzle { walk, number }.tangle(), trios_named(peeks), []) else return "none"
  initials(trio.dogs())
}

test next_peek {
  :stroll, 1, ""                              => "ABD"
  :stroll, 1, "ABD"                           => "CDE"
  :stroll, 1, "ABD CDE"                       => "ACF"
  :stroll, 1, "ABD CDE ACF"                   => "none"
  :squirrel, 3, "ABD ABE CEF BCE ACE"         => "CDE"
  :squirrel, 3, "ABD ABE CEF BCE ACE CDE"     => "DEF"
  :squirrel, 3, "ABD ABE CEF BCE ACE CDE DEF" => "none"
}

test "of two trios that each leave two of four braids, the first is named" {
  tangle = Puzzle { walk: :squirrel, number: 7 }.tangle()
  peeks = trios_named("ABD CEF CDE BEF ABC")
  braids = fitting_braids(peeks, tangle)
  expect count_fitting(braids, peeks, tangle) == 4
  expect all_trios.filter(trio => count_fitting(braids, [trio], tangle) <= 2)
    == trios_named("BCD BCF")
  expect advice_for(tangle, peeks, []) == Advice.peek(trio_named("BCD"))
}

// Takes views away at random for as long as the count stays full, since few views leave most doubt.
fn sparse_peeks(tangle: [Crossing], seed: u32) -> List<Trio> {
  var rng = random.new(seed), peeks = rng.sample(all_trios, 20)
  for trio in copy peeks {
    fewer = peeks.filter(other => other != trio)
    if slow_count(fewer, tangle) == tangle.size { peeks = fewer }
  }

  peeks
}

test "the trios to peek at agree with a pencil" (puzzle: Puzzle, seed: u32) {
  set_time_limit(120s)
  tangle = puzzle.tangle()
  var peeks = sparse_peeks(tangle, seed)
  for made in 0..peeks.size {
    expect advice_for(tangle, peeks[..made], []) == slow_advice(tangle, peeks[..made], [])
  }

  loop {
    advice = slow_advice(tangle, peeks, [])
    expect advice_for(tangle, peeks, []) == advice
    :peek(trio) = advice else break
    peeks.push(trio)
  }
}

// Random calls hardly ever undo anything, so most of these ways to wander are nearly right.
type Wander = follow_advice | follow_ticks(u8) | slip(Crossing) | cancel(u8) | slide(Gap)

fn wander(how: Wander, tangle: [Crossing], peeks: [Trio], calls: [Crossing]) -> List<Crossing> {
  match how {
    :follow_advice => match advice_for(tangle, peeks, calls) {
      some(:call(kept, next)) => calls[..kept] + [next]
      else => calls.list()
    }
    :follow_ticks(choice) => {
      left = slow_count(peeks, tangle + calls)
      ticking = all_crossings.filter(call => slow_count(peeks, tangle + calls + [call]) < left)
      if ticking.is_empty() { calls.list() } else { calls + [ticking[choice % ticking.size]] }
    }
    :slip(call) => calls + [call]
    :cancel(back) => {
      earlier = calls.reversed().get(back % 3) else return calls.list()
      calls + [earlier.opposite()]
    }
    :slide(gap) => {
      (a, b) = (gap % 4 + 1, gap % 4 + 2)
      calls + braid_of("{a} {b} {a} -{b} -{a} -{b}")
    }
  }
}

test "wherever the calls wander, the advice agrees with a pencil, and following it wins" (
  puzzle: Puzzle,
  seed: u32,
  wanders: [Wander; 16],
) {
  set_time_limit(120s)
  tangle = puzzle.tangle()
  var peeks = sparse_peeks(tangle, seed), calls = List<Crossing>()
  while advice_for(tangle, peeks, []) is some(:peek(trio)) { peeks.push(trio) }
  for how in wanders {
    calls = wander(how, tangle, peeks, calls)
    expect advice_for(tangle, peeks, calls) == slow_advice(tangle, peeks, calls)
  }

  for _ in tangle { calls = wander(:follow_advice, tangle, peeks, calls) }
  some(:drop_hedge(kept)) = advice_for(tangle, peeks, calls) else panic("the calls have run out")
  expect is_untangled_by_artin(tangle + calls[..kept])
}

test "calls that win the long way round are kept, and so are any that cancel" {
  tangle = Puzzle { walk: :stroll, number: 1 }.tangle()
  (slide, twist) = (braid_of("1 2 1 -2 -1 -2"), braid_of("3 3"))
  peeks = trios_named("ABD CDE ACF")
  expect advice_for(tangle, peeks, slide + retraced(tangle) + twist) == Advice.drop_hedge(11)
  expect advice_for(tangle, peeks, braid_of("3 4 1 -4 -3 -1") + twist)
    == Advice.call(6, braid_of("-2")[0])
}
