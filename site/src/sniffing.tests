import test_tabs { BrowserTab, css, open_tab, wait }
import ./player {
  advice_in, drop_hedge, label_of, make_calls, peek_at, pick, picked_in, reveal_result, tally_in,
}
import ./samples {
  enough_peeks, third_squirrel, third_squirrel_win, winning_calls, wrong_last_call,
}

with test_tabs

fn sniff(tab: BrowserTab) -> Text {
  tab.click("Sniff")
  advice_in(tab)
}

fn marked_arrow(tab: BrowserTab) -> Text? {
  if tab.count(css(".advised")) == 0 { return none }
  tab.attribute(css(".advised[aria-current=true]"), "aria-label")
}

test "advice to peek picks its dogs, and stays until the next peek" {
  set_time_limit(120s)
  tab = open_tab(third_squirrel)
  peek_at(tab, "ABD ABE CEF BCE ACE")
  expect sniff(tab) == "Peek at Coco, Dot and Enzo" and picked_in(tab) == "CDE"
  expect tally_in(tab) == "5 peeks, 1 sniff" and tab.is_disabled("Sniff")
  make_calls(tab, "F/C")
  expect advice_in(tab) == "Peek at Coco, Dot and Enzo"
  tab.click("Undo")
  tab.reload()
  tab.press("s")
  expect advice_in(tab) == "Peek at Coco, Dot and Enzo" and picked_in(tab) == "CDE"
  expect tally_in(tab) == "5 peeks, 1 sniff"
  tab.click("Peek")
  expect advice_in(tab) == "" and picked_in(tab) == ""
  tab.press("s")
  expect advice_in(tab) == "Peek at Dot, Enzo and Fig"
  tab.click("Peek")
  make_calls(tab, third_squirrel_win)
  expect tally_in(tab) == "7 peeks, 2 sniffs"
  reveal_result(tab)
  expect tab.is_visible("You earned 3 bones")
}

test "advice to peek outlasts a view that's been seen, but not a new one or the drop" {
  tab = open_tab("/")
  peek_at(tab, "ABC")
  advice = sniff(tab)
  for key in ["d", "b", "a", "b", "c", "p"] { tab.press(key) }
  expect advice_in(tab) == advice and advice != "" and tally_in(tab) == "1 peek, 1 sniff"
  if each(true, false) {
    for key in ["b", "e", "f", "p"] { tab.press(key) }
  } else {
    drop_hedge(tab)
  }

  expect advice_in(tab) == ""
}

test "advice to call leaves the player's picks alone, until a reload" {
  tab = open_tab("/")
  peek_at(tab, enough_peeks)
  pick(tab, "AB")
  expect sniff(tab) == "Call Alfie over Dot" and picked_in(tab) == "AB" and tab.is_visible("Pick 1")
  make_calls(tab, "A/D")
  expect picked_in(tab) == "AB"
  tab.reload()
  expect picked_in(tab) == ""
}

test "advice to peek replaces the player's picks, who may then change them" {
  tab = open_tab("/")
  pick(tab, "EF")
  expect sniff(tab) == "Peek at Alfie, Biscuit and Dot" and picked_in(tab) == "ABD"
  pick(tab, "B")
  make_calls(tab, "F/C")
  tab.press("s")
  expect picked_in(tab) == "AD"
}

test "with four braids fitting, a sniff names the first trio that leaves two" {
  tab = open_tab("/?walk=squirrel&tangle=7")
  peek_at(tab, "ABD CEF CDE BEF ABC")
  expect sniff(tab) == "Peek at Biscuit, Coco and Dot"
}

fn at_a_dead_end() -> BrowserTab {
  tab = open_tab("/?walk=walkies&tangle=4")
  peek_at(tab, "DEF ABF BCF ACD ACE")
  make_calls(tab, "F/A F/C B/A D/E F/D E/F")
  expect sniff(tab) == "Undo your last 5 calls, then call Biscuit over Alfie"
  tab
}

test "advice to undo counts down for free, and then marks its arrow" {
  tab = at_a_dead_end()
  expect tab.is_visible("6 calls") and marked_arrow(tab) is none
  for _ in 0..2 { tab.click("Undo") }
  tab.reload()
  expect advice_in(tab) == "Undo your last 3 calls, then call Biscuit over Alfie"
  expect tally_in(tab) == "5 peeks, 1 sniff"
  for _ in 0..2 { tab.click("Undo") }
  expect advice_in(tab) == "Undo your last call, then call Biscuit over Alfie"
  expect marked_arrow(tab) is none
  tab.click("Undo")
  expect advice_in(tab) == "Call Biscuit over Alfie"
  expect marked_arrow(tab) == "Call Biscuit over Alfie"
  tab.click("Undo")
  expect advice_in(tab) == "" and marked_arrow(tab) is none
  expect tally_in(tab) == "5 peeks, 1 sniff" and not tab.is_disabled("Sniff")
}

test "a call, a peek or undoing too much clears advice to undo, for good" {
  tab = at_a_dead_end()
  match each("call", "peek", "undo all") {
    "call" => {
      make_calls(tab, "A/B")
      tab.click("Undo")
    }
    "peek" => peek_at(tab, "ABC")
    else => for button in ["Undo all", "Undo them"] { tab.click(button) }
  }

  expect advice_in(tab) == ""
  tab.reload()
  expect advice_in(tab) == "" and tally_in(tab).ends_with(", 1 sniff")
}

test "sniffs count against par as peeks do" {
  (last_peek, bones) = each(("", 3), ("ABC", 2))
  tab = open_tab("/?walk=walkies&tangle=2")
  peek_at(tab, "CEF ABE ACD")
  make_calls(tab, "A/D F/C D/A A/B C/E C/D")
  expect sniff(tab) == "Undo your last call, then call Enzo over Coco"
  tab.click("Undo")
  make_calls(tab, "E/C")
  expect sniff(tab) == "Call Coco over Enzo"
  make_calls(tab, "C/E")
  expect sniff(tab) == "Call Coco over Dot"
  make_calls(tab, "C/D")
  peek_at(tab, last_peek)
  expect tab.count(css(".par.warning")) == 3 - bones
  reveal_result(tab)
  expect tab.is_visible("You earned {bones} bones")
}

test "two calls that cancel don't count, whether or not the ticks are on" {
  (calls, advice) = each(
    ("A/D C/F D/A C/F", "Call Alfie over Biscuit"),
    ("A/D C/F D/A", "Undo your last 2 calls, then call Dot over Alfie"),
  )
  tab = open_tab("/?walk=walkies&tangle=2")
  if each(false, true) { tab.click("Tick off my calls") }
  peek_at(tab, "CEF ABE ACD")
  make_calls(tab, calls)
  expect sniff(tab) == advice
}

test "calls that win are told to drop the hedge, even if a view only slides straight" {
  tab = open_tab("/?walk=walkies&tangle=1")
  peek_at(tab, "ABC ACF BCF DEF ABF")
  make_calls(tab, "B/A F/A F/B D/E D/F C/A E/F C/B")
  expect tab.is_visible("Slides straight") and sniff(tab) == "Drop the hedge"
  make_calls(tab, "A/B")
  expect sniff(tab) == "Undo your last call, then drop the hedge"
  tab.click("Undo")
  expect advice_in(tab) == "Drop the hedge" and tab.count(css(".hedge.fallen")) == 0
}

test "tabs share sniffs and their advice, and another round has its own" {
  (first, second) = (open_tab("/"), open_tab("/"))
  first.click("Sniff")
  second.press("s")
  expect advice_in(second) == "Peek at Alfie, Biscuit and Dot" and picked_in(second) == "ABD"
  expect tally_in(second) == "0 peeks, 1 sniff"
  second.click("Tangle after")
  expect advice_in(second) == "" and picked_in(second) == "" and tally_in(second) == "0 peeks"
  second.click("Tangle before")
  second.click("Peek")
  expect advice_in(first) == "" and tally_in(first) == "1 peek, 1 sniff"
}

fn after_three_sniffs() -> BrowserTab {
  tab = open_tab("/")
  for names in ["Alfie, Biscuit and Dot", "Coco, Dot and Enzo", "Alfie, Coco and Fig"] {
    expect sniff(tab) == "Peek at {names}"
    tab.click("Peek")
  }

  tab
}

test "the fourth sniff asks first, and costs nothing if it's declined" {
  tab = after_three_sniffs()
  for answer in ["Not yet", "escape", "enter"] {
    if answer == "escape" { tab.press("s") } else { tab.click("Sniff") }
    expect tab.is_visible("Sniff a fourth time?") and advice_in(tab) == ""
    expect tab.is_visible("Four or more sniffs leave you one bone at most.")
    if answer == "Not yet" { tab.click(answer) } else { tab.press(answer) }
    expect tally_in(tab) == "3 peeks, 3 sniffs" and advice_in(tab) == ""
  }
}

test "sniffs alone win one bone, and the prize says why" {
  tab = after_three_sniffs()
  tab.click("Sniff")
  tab.click("Sniff anyway")
  for call in "A/D A/B F/C E/C D/C".words() {
    expect marked_arrow(tab) == advice_in(tab) and advice_in(tab) == label_of(call)
    make_calls(tab, call)
    tab.click("Sniff")
  }

  expect advice_in(tab) == "Drop the hedge"
  reveal_result(tab)
  expect tab.is_visible("Good dogs!") and tab.is_visible("You earned 1 bone")
  tab.reload()
  expect tab.is_visible("9 sniffs") and tab.texts(css(".hoard")) == ["1 bone"]
  expect tab.texts(css(".sniffs")) == ["9 sniffs cost you the second bone"]
  expect tab.texts(css(".prize li"))[1] == "Missed: …in under four sniffs…"
}

test "the prize doesn't blame sniffs for a bone that they didn't cost" {
  (sniffs, calls, open_calls, bones) =
    each((3, winning_calls, "", "2 bones"), (4, wrong_last_call, "C/D D/C", "1 bone"))
  tab = after_three_sniffs()
  if sniffs == 4 {
    for button in ["Sniff", "Sniff anyway"] { tab.click(button) }
  }

  make_calls(tab, calls)
  reveal_result(tab)
  make_calls(tab, open_calls)
  wait(5s)
  expect tab.is_visible("You earned {bones}") and tab.texts(css(".sniffs")) == ["{sniffs} sniffs"]
  expect tab.has_text(css(".prize"), "…sight unseen…")
}

test "the answer does nothing if another tab has played on since the fourth sniff asked" {
  (asker, other) = (after_three_sniffs(), open_tab("/"))
  asker.click("Sniff")
  make_calls(other, "A/D")
  if each(false, true) { other.click("Undo") }
  asker.click("Sniff anyway")
  expect [asker, other].all(tab => tally_in(tab) == "3 peeks, 3 sniffs" and advice_in(tab) == "")
}

test "two tabs that both say yes to the fourth sniff pay once" {
  tabs = [after_three_sniffs(), open_tab("/")]
  for button in ["Sniff", "Sniff anyway"] {
    for tab in tabs { tab.click(button) }
  }

  expect tabs.all(tab => tally_in(tab) == "3 peeks, 4 sniffs")
}
