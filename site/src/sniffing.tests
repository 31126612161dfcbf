import test_tabs { BrowserTab, css, open_tab }
import ./player { advice_in, make_calls, peek_at, picked_in, reveal_result, tally_in }

with test_tabs

fn sniff(tab: BrowserTab) -> Text {
  tab.click("Sniff")
  advice_in(tab)
}

fn marked_arrow(tab: BrowserTab) -> Text? {
  if tab.count(css(".advised")) == 0 { return none }
  tab.attribute(css(".advised[aria-current=true]"), "aria-label")
}

test "advice to peek picks its dogs, and stays until the next peek" {
  set_time_limit(120s)
  tab = open_tab("/?walk=squirrel&tangle=3")
  peek_at(tab, "ABD ABE CEF BCE ACE")
  expect sniff(tab) == "Peek at Coco, Dot and Enzo" and picked_in(tab) == "CDE"
  expect tally_in(tab) == "5 peeks, 1 sniff" and tab.is_disabled("Sniff")
  make_calls(tab, "F/C")
  expect advice_in(tab) == "Peek at Coco, Dot and Enzo"
  tab.click("Undo")
  tab.reload()
  tab.press("s")
  expect advice_in(tab) == "Peek at Coco, Dot and Enzo" and picked_in(tab) == "CDE"
  expect tally_in(tab) == "5 peeks, 1 sniff"
  tab.click("Peek")
  expect advice_in(tab) == "" and picked_in(tab) == ""
  tab.press("s")
  expect advice_in(tab) == "Peek at Dot, Enzo and Fig"
  tab.click("Peek")
  make_calls(tab, "D/B E/A F/C A/E D/A C/E F/E C/D E/F D/E A/B E/D D/C C/D")
  expect tally_in(tab) == "7 peeks, 2 sniffs"
  reveal_result(tab)
  expect tab.is_visible("You earned 3 bones")
}

test "advice to peek outlasts a view that's been seen, but not a new one or the drop" {
  tab = open_tab("/")
  peek_at(tab, "ABC")
  advice = sniff(tab)
  for key in ["d", "b", "a", "b", "c", "p"] { tab.press(key) }
  expect advice_in(tab) == advice and advice != "" and tally_in(tab) == "1 peek, 1 sniff"
  if each(true, false) {
    for key in ["b", "e", "f", "p"] { tab.press(key) }
  } else {
    for button in ["Drop the hedge", "Drop it"] { tab.click(button) }
  }

  expect advice_in(tab) == ""
}

test "with four braids fitting, a sniff names the first trio that leaves two" {
  tab = open_tab("/?walk=squirrel&tangle=7")
  peek_at(tab, "ABD CEF CDE BEF ABC")
  expect sniff(tab) == "Peek at Biscuit, Coco and Dot"
}

fn at_a_dead_end() -> BrowserTab {
  tab = open_tab("/?walk=walkies&tangle=4")
  peek_at(tab, "DEF ABF BCF ACD ACE")
  make_calls(tab, "F/A F/C B/A D/E F/D E/F")
  expect sniff(tab) == "Undo your last 5 calls, then call Biscuit over Alfie"
  tab
}

test "advice to undo counts down for free, and then marks its arrow" {
  tab = at_a_dead_end()
  expect tab.is_visible("6 calls") and marked_arrow(tab) is none
  for _ in 0..2 { tab.click("Undo") }
  tab.reload()
  expect advice_in(tab) == "Undo your last 3 calls, then call Biscuit over Alfie"
  expect tally_in(tab) == "5 peeks, 1 sniff"
  for _ in 0..2 { tab.click("Undo") }
  expect advice_in(tab) == "Undo your last call, then call Biscuit over Alfie"
  expect marked_arrow(tab) is none
  tab.click("Undo")
  expect advice_in(tab) == "Call Biscuit over Alfie"
  expect marked_arrow(tab) == "Call Biscuit over Alfie"
  tab.click("Undo")
  expect advice_in(tab) == "" and marked_arrow(tab) is none
  expect tally_in(tab) == "5 peeks, 1 sniff" and not tab.is_disabled("Sniff")
}

test "a call, a peek or undoing too much clears advice to undo, for good" {
  tab = at_a_dead_end()
  match each("call", "peek", "undo all") {
    "call" => {
      make_calls(tab, "A/B")
      tab.click("Undo")
    }
    "peek" => peek_at(tab, "ABC")
    else => for button in ["Undo all", "Undo them"] { tab.click(button) }
  }

  expect advice_in(tab) == ""
  tab.reload()
  expect advice_in(tab) == "" and tally_in(tab).ends_with(", 1 sniff")
}

test "sniffs count against par as peeks do" {
  (last_peek, bones) = each(("", 3), ("ABC", 2))
  tab = open_tab("/?walk=walkies&tangle=2")
  peek_at(tab, "CEF ABE ACD")
  make_calls(tab, "A/D F/C D/A A/B C/E C/D")
  expect sniff(tab) == "Undo your last call, then call Enzo over Coco"
  tab.click("Undo")
  make_calls(tab, "E/C")
  expect sniff(tab) == "Call Coco over Enzo"
  make_calls(tab, "C/E")
  expect sniff(tab) == "Call Coco over Dot"
  make_calls(tab, "C/D")
  peek_at(tab, last_peek)
  expect tab.count(css(".par.warning")) == 3 - bones
  reveal_result(tab)
  expect tab.is_visible("You earned {bones} bones")
}

test "two calls that cancel don't count, whether or not the ticks are on" {
  (calls, advice) = each(
    ("A/D C/F D/A C/F", "Call Alfie over Biscuit"),
    ("A/D C/F D/A", "Undo your last 2 calls, then call Dot over Alfie"),
  )
  tab = open_tab("/?walk=walkies&tangle=2")
  if each(false, true) { tab.click("Tick off my calls") }
  peek_at(tab, "CEF ABE ACD")
  make_calls(tab, calls)
  expect sniff(tab) == advice
}

test "calls that win are told to drop the hedge, even if a view only slides straight" {
  tab = open_tab("/?walk=walkies&tangle=1")
  peek_at(tab, "ABC ACF BCF DEF ABF")
  make_calls(tab, "B/A F/A F/B D/E D/F C/A E/F C/B")
  expect tab.is_visible("Slides straight") and sniff(tab) == "Drop the hedge"
  make_calls(tab, "A/B")
  expect sniff(tab) == "Undo your last call, then drop the hedge"
  tab.click("Undo")
  expect advice_in(tab) == "Drop the hedge" and tab.count(css(".hedge.fallen")) == 0
}

test "tabs share sniffs and their advice, and another round has its own" {
  (first, second) = (open_tab("/"), open_tab("/"))
  first.click("Sniff")
  second.press("s")
  expect advice_in(second) == "Peek at Alfie, Biscuit and Dot" and picked_in(second) == "ABD"
  expect tally_in(second) == "0 peeks, 1 sniff"
  second.click("Tangle after")
  expect advice_in(second) == "" and picked_in(second) == "" and tally_in(second) == "0 peeks"
  second.click("Tangle before")
  second.click("Peek")
  expect advice_in(first) == "" and tally_in(first) == "1 peek, 1 sniff"
}
