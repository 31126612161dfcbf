// Plays whole rounds on the page, and checks all that it says against a pencil and paper.
import random
import test_tabs { BrowserTab, css, open_tab }
import ./player { crossings_in, make_calls, peek_at, reveal_result }
import ./rules/braid { Crossing, all_crossings }
import ./rules/notation { braid_of, initials, retraced, spelled, trio_named }
import ./rules/pencil { has_twin, narrowed, slow_count, slow_ticks, slow_view }
import ./rules/tangle { Puzzle, Walk }
import ./rules/trio { Trio, all_trios }
import ./samples { winning_calls }

with test_tabs

test "the round in README.md plays as it's shown there" {
  tab = open_tab("/")
  for (trio, view) in [("ABD", "A/B A/D"), ("CDE", "D/C E/C"), ("ACF", "F/C")] {
    peek_at(tab, trio)
    expect crossings_in(tab, ".view:first-child") == view
  }

  expect tab.is_visible("5 of 5 crossings found")
  expect tab.is_visible("Only one braid fits your peeks")
  make_calls(tab, winning_calls)
  expect tab.texts(css(".caption")) == List<Text>.filled(3, "Hangs straight")
  reveal_result(tab)
  expect tab.is_visible("Good dogs!") and tab.is_visible("You earned 3 bones")
}

type Detour = peek | slip_and_undo | slip_and_mend | reload

data Paper { tangle: List<Crossing>, peeks: List<Trio> = [], calls: List<Crossing> = [] }

fn Paper.call(edit self, tab: BrowserTab, crossing: Crossing) {
  (lane, end) = if crossing.is_left_over {
    (crossing.gap, "last")
  } else {
    (crossing.gap + 1, "first")
  }

  tab.click(css(".arrows > :nth-child({lane + 1}) button:{end}-child"))
  @calls.push(crossing)
  @check(tab)
}

fn Paper.peek(edit self, tab: BrowserTab, trio: Trio) {
  peek_at(tab, initials([trio.first, trio.second, trio.third]))
  @peeks.push(trio)
  expect crossings_in(tab, ".view:first-child") == spelled(slow_view(trio, @tangle))
}

// Returns a view's caption, and how many ticks it has.
fn Paper.notes_on(self, trio: Trio) -> (Text, Int) {
  (shown, undone, added) = slow_ticks(trio, @tangle, @calls)
  if added > 0 { return ("{undone} undone, {added} added", undone) }
  if narrowed(trio, @tangle + @calls).is_empty() { return ("Hangs straight", undone) }
  if undone == shown { return ("Slides straight", undone) }
  if undone > 0 { return ("{undone} of {shown} undone", undone) }
  (shown.with_noun("crossing", "crossings"), 0)
}

// What has to be said beside the count.
fn Paper.fit_lines(self) -> List<Text> {
  if slow_count(@peeks, @tangle) < @tangle.size { return [] }
  how_many = if has_twin(@peeks, @tangle) { "More than one" } else { "Only one" }
  ["{how_many} braid fits your peeks"]
}

fn Paper.check(self, tab: BrowserTab) {
  expect tab.texts(css(".fit")) == @fit_lines()
  expect tab.texts(css(".found"))
    == ["{slow_count(@peeks, @tangle)} of {@tangle.size} crossings found"]
  expect tab.count(css(".view")) == @peeks.size
  for at, trio in @peeks.reversed() {
    (card, (caption, ticks)) = (".view:nth-child({at + 1})", @notes_on(trio))
    expect tab.texts(css("{card} .caption")) == [caption]
      and tab.count(css("{card} .tick")) == ticks
    expect tab.count(css("{card}.straight")) == Int(caption == "Hangs straight")
    expect tab.count(css("{card}.sliding")) == Int(caption == "Slides straight")
    expect tab.count(css("{card}.worse")) == Int(caption.ends_with("added"))
  }
}

test "the views, ticks, count and verdict of a round agree with a pencil" {
  set_time_limit(120s)
  (walk, number) = (each(Walk.all), 5)
  tab = open_tab("/?walk={walk.name}&tangle={number}")
  var paper = Paper { tangle: Puzzle { walk, number }.tangle() }
  var rng = random.stream(number, Int(walk))
  trios = rng.sample(all_trios, 20)
  for trio in trios[..4] { paper.peek(tab, trio) }

  // The player makes a detour on the way to each right call.
  for right_call in retraced(paper.tangle) {
    slip = all_crossings[rng.below(10)]
    match Detour.all[rng.below(4)] {
      :peek => paper.peek(tab, trios[paper.peeks.size])
      :slip_and_undo => {
        paper.call(tab, slip)
        tab.click("Undo")
        _ = paper.calls.pop()
      }
      :slip_and_mend => for crossing in [slip, slip.opposite()] { paper.call(tab, crossing) }
      :reload => tab.reload()
    }

    paper.check(tab)
    paper.call(tab, right_call)
  }

  // A whole twist leaves the dogs in the rail's order, so only the leashes can show it.
  ends_with_twist = walk == :walkies
  if ends_with_twist {
    for crossing in braid_of("3 3") { paper.call(tab, crossing) }
  }

  tab.click("Drop the hedge")
  tab.reload()
  bones = if ends_with_twist { 0 } else if paper.peeks.size > walk.par { 2 } else { 3 }
  expect tab.is_visible(if ends_with_twist { "Still tangled!" } else { "Good dogs!" })
  expect tab.texts(css(".hoard")) == ["{bones} bones"]
}

test "after each of the twenty peeks, the notebook agrees with a pencil on how many braids fit" {
  set_time_limit(120s)
  (walk, number) = (each(Walk.all), each(3, 6))
  tab = open_tab("/?walk={walk.name}&tangle={number}")
  var paper = Paper { tangle: Puzzle { walk, number }.tangle() }
  var rng = random.stream(number, Int(walk))
  for trio in rng.sample(all_trios, 20) {
    paper.peek(tab, trio)
    expect tab.texts(css(".fit")) == paper.fit_lines()
  }
}

// Each detour changes nothing, but the first two leave crossings that no pair's lifting clears.
test "the captions agree with a pencil on calls that slide or cancel, before and after a solution" {
  set_time_limit(120s)
  tab = open_tab("/")
  var paper = Paper { tangle: Puzzle { walk: :stroll, number: 1 }.tangle() }
  for dogs in "ABC ABD CDE DEF BEF".words() { paper.peek(tab, trio_named(dogs)) }
  detour = braid_of(each("1 2 1 -2 -1 -2", "-4 5 4 5 -4 -5", "3 4 -4 -3"))
  solution = retraced(paper.tangle)
  for crossing in if each(false, true) { detour + solution } else { solution + detour } {
    paper.call(tab, crossing)
  }
}
