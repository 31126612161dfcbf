import test_tabs { css, open_tab, wait }
import ./player { crossings_in, make_calls, miss, peek_at, pick, reveal_result, seating }
import ./samples { winning_calls }

with test_tabs

test "choosing a walk deals its tangle afresh, and puts it in the address" {
  tab = open_tab("/")
  expect tab.is_disabled("Tangle before")
  peek_at(tab, "ABC")
  pick(tab, "D")
  make_calls(tab, "F/C")
  tab.click("Zoomies")
  wait(1s)
  expect tab.address() == "/?walk=zoomies&tangle=1"
  expect tab.is_visible("11 crossings") and tab.is_visible("Par 8")
  expect tab.is_visible("0 calls") and tab.is_visible("0 peeks") and tab.is_visible("Pick 3")
  expect seating(tab) == "DAFCBE" and tab.count(css(".park .bridge")) == 0
}

test "a link opens its tangle, which can be played to the end" {
  tab = open_tab("/?walk=walkies&tangle=2")
  peek_at(tab, "CDE")
  expect crossings_in(tab, ".view") == "C/D C/E E/C C/E"
  make_calls(tab, "A/D F/C D/A A/B C/E E/C C/E C/D")
  reveal_result(tab)
  tab.click("Next tangle")
  expect tab.address() == "/?walk=walkies&tangle=3" and tab.is_visible("No. 3")
}

// The rules' tests run as native code, and the page runs as JavaScript.
test "the page deals the same tangle as the rules do, for a number that no float can hold" {
  tab = open_tab("/?walk=squirrel&tangle=9007199254740993")
  make_calls(tab, "C/D E/D F/B D/E F/E E/B C/D B/F D/A A/D E/F C/B B/D D/C")
  tab.visit("/")
  reveal_result(tab)
  expect tab.is_visible("No. 9007199254740993") and tab.is_visible("You earned 3 bones")
}

test "a link that makes no sense opens the first tangle" {
  tab = open_tab(each("/?walk=swim&tangle=2", "/?walk=zoomies&tangle=0", "/?walk=zoomies&tangle=x"))
  expect tab.address() == "/?walk=stroll&tangle=1"
}

test "the very last tangle has none after it" {
  tab = open_tab("/?walk=squirrel&tangle=9223372036854775807")
  expect tab.is_visible("14 crossings") and tab.is_disabled("Tangle after")
}

test "leaving in the middle of the reveal never shows the next tangle" {
  tab = open_tab("/")
  make_calls(tab, winning_calls)
  tab.click("Drop the hedge")
  wait(3s)
  expect tab.is_visible("What the hedge hid")
  always(
    () => tab.is_visible("No. 1") or not tab.is_visible("What the hedge hid"),
    () => {
      tab.click("Tangle after")
      wait(5s)
    },
  )

  expect seating(tab) == "BCEAFD" and tab.count(css(".park .bridge, .fallen")) == 0
}

test "a win takes the focus to the next tangle, but stepping back to an old win doesn't" {
  tab = open_tab("/?walk=stroll&tangle=2")
  make_calls(tab, "D/F A/E C/A E/D B/A")
  reveal_result(tab)
  tab.press("enter")
  expect tab.is_visible("No. 3")
  tab.press_in("Tangle before", "enter")
  expect tab.is_visible("Next tangle") and tab.is_focused("Tangle before")
}

test "a win in the open takes the focus too, but another tab's win doesn't" {
  (tab, other) = (open_tab("/"), open_tab("/"))
  miss(tab, "{winning_calls} E/F")
  tab.press("ctrl+z")
  wait(5s)
  expect tab.is_focused("Next tangle") and not other.is_focused("Next tangle")
}
