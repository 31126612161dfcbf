import test_tabs { BrowserTab, css, open_tab, wait }
import ./player { crossings_in, drop_hedge, make_calls, order_of, peek_at, reveal_result, tally_in }
import ./samples {
  eighth_squirrel, lookalike_calls, lookalike_peeks, sliding_calls, third_squirrel,
}

with test_tabs

// What a screen reader announces of the lesson, apart from its picture.
fn lesson_in(tab: BrowserTab) -> Text { tab.texts(css("[role=status] .lesson p")).join(" and ") }

test "a miss draws the view that would have warned, which isn't a peek, and ends the sniffing" {
  set_time_limit(120s)
  tab = open_tab(third_squirrel)
  peek_at(tab, lookalike_peeks)
  make_calls(tab, lookalike_calls)
  expect tab.is_visible("Sniff")
  reveal_result(tab)
  expect lesson_in(tab) == "A peek at Dot, Enzo and Fig would have warned you"
  expect order_of(tab, ".lesson .tag") == "DEF"
  expect tab.texts(css(".lesson figcaption")) == ["At the drop: 0 undone, 4 added"]
  tab.press("s")
  expect tally_in(tab) == "6 peeks" and tab.count(css(".view")) == 6 and not tab.is_visible("Sniff")
}

test "the lesson prefers a view that was peeked at, and stays as it was until the win" {
  tab = open_tab("/")
  peek_at(tab, "CDE")
  reveal_result(tab)
  for calls in ["", "F/C E/C A/D D/C"] {
    make_calls(tab, calls)
    wait(5s)
    expect lesson_in(tab) == "Your view of Coco, Dot and Enzo wasn't straight"
    tab.reload()
    expect lesson_in(tab) == "Your view of Coco, Dot and Enzo wasn't straight"
    expect crossings_in(tab, ".lesson") == "D/C E/C" and tab.count(css(".lesson .tick")) == 0
    expect tally_in(tab) == "1 peek"
  }

  make_calls(tab, "A/B")
  wait(5s)
  expect tab.is_visible("Good dogs!") and tab.count(css(".lesson")) == 0
}

test "the lesson takes trios alphabetically, and passes over those that were straight" {
  (peeks, calls, lesson) = each(
    ("", "", "A peek at Alfie, Biscuit and Coco would have warned you"),
    ("CDE BEF ACF", "", "Your view of Alfie, Coco and Fig wasn't straight"),
    ("ABD", "A/D A/B", "A peek at Alfie, Coco and Dot would have warned you"),
  )
  tab = open_tab("/")
  peek_at(tab, peeks)
  make_calls(tab, calls)
  reveal_result(tab)
  expect lesson_in(tab) == lesson
}

test "the lesson's view is ticked off by the calls at the drop" {
  tab = open_tab("/")
  peek_at(tab, "ABD")
  make_calls(tab, "A/D")
  reveal_result(tab)
  expect crossings_in(tab, ".lesson") == "A/B A/D" and tab.count(css(".lesson .tick")) == 1
  expect tab.texts(css(".lesson figcaption")) == ["At the drop: 1 of 2 undone"]
}

test "the lesson waits for the verdict, and owns up when every view hung or slid straight" {
  tab = open_tab(eighth_squirrel)
  make_calls(tab, sliding_calls)
  drop_hedge(tab)
  wait(1s)
  expect tab.count(css(".lesson")) == 0
  wait(10s)
  expect lesson_in(tab) == "No three leashes show what's wrong" and tally_in(tab) == "0 peeks"
  expect tab.count(css(".lesson svg")) == 0
}

test "going from a miss to a round whose hedge is up never shows that round's lesson" {
  tab = open_tab("/")
  reveal_result(tab)
  always(
    () => tab.is_visible("No. 1") == (tab.count(css(".lesson")) == 1),
    () => tab.click("Tangle after"),
  )
  expect tab.is_visible("No. 2")
}
