// The first tangle is D/C E/C A/B A/D F/C, which leaves the dogs sitting as BDAEFC.
import test_tabs { css, open_tab, wait }
import ./player { crossings_in, make_calls, peek_at, reveal_result, seating }
import ./rules/notation { initials }
import ./rules/trio { all_trios }
import ./samples { eighth_squirrel, enough_peeks, sliding_calls, winning_calls, wrong_third_call }

with test_tabs

test "the right calls win, in any order that works" {
  tab = open_tab("/")
  make_calls(tab, each(winning_calls, "A/D A/B F/C E/C D/C", "B/D B/D F/C E/C A/D D/C A/B"))
  reveal_result(tab)
  expect tab.is_visible("Good dogs!") and tab.is_visible("You earned 3 bones")
  expect crossings_in(tab, ".braid") == "" and seating(tab) == "ABCDEF"
  expect crossings_in(tab, ".verdict") == "A/B D/C A/D E/C F/C"
  expect tab.is_disabled("Call Alfie over Biscuit") and tab.count(css(".sniffs")) == 0
}

test "calls win even if a leash has to slide across a crossing before anything more lifts off" {
  tab = open_tab("/")
  make_calls(tab, "B/D A/B A/D B/D F/C E/C D/C")
  reveal_result(tab)
  expect tab.is_visible("You earned 3 bones") and crossings_in(tab, ".braid") == ""
}

test "the falling hedge shows the tangle and the calls, and keeps the verdict for last" {
  tab = open_tab("/")
  make_calls(tab, winning_calls)
  tab.click("Drop the hedge")
  wait(1s)
  expect tab.count(css(".hedge.fallen")) == 1 and tab.count(css(".park .leash")) == 6
  expect crossings_in(tab, ".braid") == "A/B D/C A/D E/C F/C A/D F/C A/B E/C D/C"
  expect tab.is_visible("Down comes the hedge…") and tab.count(css(".prize")) == 0
  expect tab.is_disabled("Call Alfie over Biscuit")
}

test "sending the wrong dog over leaves a twist, which can be undone in the open for one bone" {
  tab = open_tab("/")
  make_calls(tab, wrong_third_call)
  reveal_result(tab)
  expect tab.is_visible("Still tangled!") and seating(tab) == "ABCDEF"
  expect crossings_in(tab, ".braid") == "A/B B/A"
  make_calls(tab, "B/A")
  wait(2s)
  expect crossings_in(tab, ".braid") == "A/B"
  make_calls(tab, "E/F E/F A/B")
  wait(3s)
  expect tab.is_visible("You earned 1 bone") and tab.texts(css(".earned")) == ["Untangled…"]
}

test "a player who made many calls and called them back isn't kept waiting for the verdict" {
  set_time_limit(120s)
  tab = open_tab("/")
  tab.set_frame_rate(10)
  for _ in 0..50 { make_calls(tab, "B/D B/D") }
  make_calls(tab, winning_calls)
  reveal_result(tab)
  expect tab.is_visible("You earned 3 bones")
}

test "a fifth peek costs the third bone" {
  (peeks, bones) = each(("ABC ABD ABE ABF", 3), ("ABC ABD ABE ABF DEF", 2))
  tab = open_tab("/")
  peek_at(tab, peeks)
  make_calls(tab, winning_calls)
  reveal_result(tab)
  expect tab.is_visible("You earned {bones} bones") and tab.count(css(".earned")) == bones
}

test "dropping the hedge with too few calls asks first" {
  tab = open_tab("/")
  make_calls(tab, "F/C")
  tab.click("Drop the hedge")
  expect tab.is_visible("It hides 5 crossings, and you've made 1 call. It won't go back up.")
  tab.click("Not yet")
  expect tab.count(css(".hedge.fallen")) == 0
  tab.click("Drop the hedge")
  tab.click("Drop it")
  wait(5s)
  expect tab.is_visible("Still tangled!") and crossings_in(tab, ".braid") == "A/B D/C A/D E/C"
}

test "even one call too few asks first" {
  tab = open_tab("/")
  make_calls(tab, "F/C A/D A/B E/C")
  tab.click("Drop the hedge")
  expect tab.is_visible("Drop the hedge already?")
}

// These calls free some leashes by sliding, and not by undoing the crossings that their view draws.
test "views that only slide straight don't make a win certain, as the help says" {
  tab = open_tab(eighth_squirrel)
  make_calls(tab, sliding_calls)
  for trio in all_trios { peek_at(tab, initials(trio.dogs())) }
  expect tab.texts(css(".caption")).sorted()
    == List<Text>.filled(18, "Hangs straight") + List<Text>.filled(2, "Slides straight")
  expect tab.is_visible("14 of 14 crossings found")
  reveal_result(tab)
  expect tab.is_visible("Still tangled!")
  tab.click("How to play")
  expect tab.has_text(css(".help"), "all your views say “Hangs straight”")
}

test "every sign can be good and the drop still lose, after more calls than crossings" {
  tab = open_tab("/")
  peek_at(tab, enough_peeks)
  make_calls(tab, "{winning_calls} B/C C/B")
  expect tab.is_visible("Only one braid fits your peeks")
  expect tab.texts(css(".caption")) == List<Text>.filled(3, "Hangs straight")
  reveal_result(tab)
  expect tab.is_visible("Still tangled!")
  expect tab.texts(css(".lesson :is(p, figcaption)"))
    == ["A peek at Alfie, Biscuit and Coco would have warned you", "At the drop: 1 undone, 2 added"]
}
