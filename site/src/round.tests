import test_tabs { css, open_tab, wait }
import ./player { crossings_in, make_calls, peek_at, reveal_result, seating }
import ./samples { winning_calls, wrong_third_call }

with test_tabs

test "a round that's half played outlasts a visit to another walk, and a reload" {
  tab = open_tab("/?walk=stroll&tangle=2")
  peek_at(tab, "ABC")
  make_calls(tab, "D/F")
  tab.click("Walkies")
  tab.reload()
  tab.click("Stroll")
  expect tab.is_visible("No. 2") and seating(tab) == "BCEADF"
  expect crossings_in(tab, ".view") == "B/A C/A" and crossings_in(tab, ".braid") == "D/F"
}

test "a new visit goes on with the round that was played last" {
  tab = open_tab("/")
  peek_at(tab, "ABC")
  tab.visit("/?walk=zoomies&tangle=4")
  peek_at(tab, "ABC DEF")
  tab.visit("/")
  expect tab.address() == "/?walk=zoomies&tangle=4" and tab.is_visible("2 peeks")
}

test "an undo with nothing to undo doesn't lose the player's place" {
  tab = open_tab("/?walk=stroll&tangle=30")
  peek_at(tab, "ABC")
  tab.visit("/?walk=stroll&tangle=2")
  tab.press("ctrl+z")
  tab.visit("/")
  expect tab.address() == "/?walk=stroll&tangle=30"
}

test "a reload doesn't put the hedge back up" {
  tab = open_tab("/")
  make_calls(tab, wrong_third_call)
  tab.click("Drop the hedge")
  tab.reload()
  expect tab.is_visible("Still tangled!") and crossings_in(tab, ".braid") == "A/B B/A"
}

test "bones add up over the tangles, and a new visit starts at one that isn't won" {
  tab = open_tab("/")
  peek_at(tab, "ABC ABD ABE ABF DEF")
  make_calls(tab, winning_calls)
  reveal_result(tab)
  tab.click("Next tangle")
  make_calls(tab, "D/F A/E C/A E/D B/A")
  reveal_result(tab)
  tab.visit("/")
  expect tab.is_visible("No. 3") and tab.texts(css(".hoard")) == ["5 bones"]
  tab.visit("/?walk=stroll&tangle=1")
  expect tab.is_visible("You earned 2 bones") and tab.texts(css(".hoard")) == ["5 bones"]
}

test "the count of bones doesn't give the verdict away" {
  tab = open_tab("/")
  make_calls(tab, winning_calls)
  tab.click("Drop the hedge")
  wait(1s)
  expect tab.texts(css(".hoard")) == ["0 bones"]
}

test "two tabs on one tangle play the same round, and a tab on another keeps its own" {
  (first, second, other) = (open_tab("/"), open_tab("/"), open_tab("/?walk=stroll&tangle=2"))
  peek_at(first, "ABC")
  make_calls(other, "D/F")
  peek_at(second, "DEF")
  make_calls(first, winning_calls)
  reveal_result(first)
  expect first.is_visible("2 peeks") and second.is_visible("You earned 3 bones")
  other.reload()
  expect other.is_visible("1 call") and other.texts(css(".hoard")) == ["3 bones"]
}
