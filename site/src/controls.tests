// The first tangle is D/C E/C A/B A/D F/C, which leaves the dogs sitting as BDAEFC.
import test_tabs { css, open_tab, wait }
import ./player { crossings_in, make_calls, seating }

with test_tabs

test "at first, the dogs show and the tangle doesn't" {
  tab = open_tab("/")
  expect seating(tab) == "BDAEFC"
  expect tab.texts(css(".sign .count")) == ["5 crossings"]
  expect tab.count(css(".bridge")) == tab.count(css(".guide .bridge"))
  expect tab.count(css(".arrows button")) == 10
}

test "a dog that's called jumps over its neighbor, to either side" {
  tab = open_tab("/")
  tab.click(css(".arrows .dog-alfie button:first-child"))
  wait(1s)
  tab.click(css(".arrows .dog-dot button:last-child"))
  wait(1s)
  expect seating(tab) == "BAEDFC"
  expect crossings_in(tab, ".braid") == "A/D D/E"
  expect tab.is_visible("2 calls")
}

test "calls and undos that interrupt each other all count" {
  tab = open_tab("/")
  make_calls(tab, "B/D B/A")
  wait(150ms)
  tab.click("Undo")
  make_calls(tab, "A/B C/F")
  wait(1s)
  expect seating(tab) == "DABECF"
  expect crossings_in(tab, ".braid") == "B/D C/F A/B"
}

test "Undo all puts the dogs back, and then there's nothing to undo" {
  tab = open_tab("/")
  make_calls(tab, "B/D B/A E/F")
  tab.click("Undo all")
  wait(1s)
  expect seating(tab) == "BDAEFC" and tab.is_visible("0 calls")
  expect tab.is_disabled("Undo") and tab.is_disabled("Undo all")
}
