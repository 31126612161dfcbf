import test_tabs { css, open_tab }
import ./player { crossings_in, make_calls, peek_at, reveal_result }
import ./samples { winning_calls, wrong_last_call }

with test_tabs

test "the guide's pictures show what their captions say" {
  tab = open_tab("/")
  expect crossings_in(tab, "figure:has(.good)") == "A/B A/B"
  expect crossings_in(tab, "figure:has(.bad)") == "A/B B/A"
}

test "the guide stays through the first round, and after that makes way for the views" {
  tab = open_tab("/")
  peek_at(tab, "ABC")
  expect tab.is_visible("Call the dogs back.")
  make_calls(tab, winning_calls)
  reveal_result(tab)
  tab.click("Next tangle")
  peek_at(tab, "ABC")
  expect not tab.is_visible("Call the dogs back.")
  tab.click("How to play")
  expect tab.is_visible("Call the dogs back.")
}

test "the help explains both lines and both captions, and says when a win is certain" {
  tab = open_tab("/")
  tab.click("How to play")
  for words in [
    "Only one braid fits your peeks", "More than one braid fits your peeks", "Hangs straight",
    "Slides straight", "A win is certain when", "Other calls may win as well",
  ] {
    expect tab.has_text(css("dialog"), words)
  }
}

test "the help explains sniffs, what they cost, and that theirs isn't the only way" {
  tab = open_tab("/")
  tab.click("How to play")
  for words in [
    "A sniff says what to do next", "counts against par as a peek does",
    "Four or more leave one bone at most", "one sure way", "Other ways may win too",
  ] {
    expect tab.has_text(css("dialog"), words)
  }

  tab.press("s")
  tab.press("escape")
  expect tab.is_visible("0 peeks")
}

test "the help says what can be undone after a miss, and what can't" {
  tab = open_tab("/")
  tab.click("How to play")
  for words in [
    "even those from before the drop", "earns one bone", "The hedge stays down",
    "no peek or sniff comes back", "See why",
  ] {
    expect tab.has_text(css("dialog"), words)
  }
}

test "the keys pick, peek and undo" {
  tab = open_tab("/")
  make_calls(tab, "F/C")
  for key in ["a", "p", "d", "b", "p", "ctrl+z"] { tab.press(key) }
  expect crossings_in(tab, ".view") == "A/B A/D" and tab.is_visible("0 calls")
}

test "the keys do nothing behind the help, and can't peek once the hedge is down" {
  tab = open_tab("/")
  for key in ["?", "a", "escape"] { tab.press(key) }
  expect tab.is_visible("Pick 3")
  make_calls(tab, wrong_last_call)
  reveal_result(tab)
  for key in ["a", "b", "c", "p", "ctrl+z"] { tab.press(key) }
  expect tab.is_visible("0 peeks") and tab.is_visible("4 calls")
}
