// The first tangle is D/C E/C A/B A/D F/C, which leaves the dogs sitting as BDAEFC.
import test_tabs { css, open_tab, wait }
import ./player { crossings_in, make_calls, peek_at, seating, tally_in }
import ./samples { wrong_last_call }

with test_tabs

test "at first, the dogs show and the tangle doesn't" {
  tab = open_tab("/")
  expect seating(tab) == "BDAEFC"
  expect tab.texts(css(".sign .count")) == ["5 crossings"]
  expect tab.count(css(".bridge")) == tab.count(css(".guide .bridge"))
  expect tab.count(css(".arrows button")) == 10
}

test "a dog that's called jumps over its neighbor, to either side" {
  tab = open_tab("/")
  tab.click(css(".arrows .dog-alfie button:first-child"))
  wait(1s)
  tab.click(css(".arrows .dog-dot button:last-child"))
  wait(1s)
  expect seating(tab) == "BAEDFC"
  expect crossings_in(tab, ".braid") == "A/D D/E"
  expect tab.is_visible("2 calls")
}

test "calls and undos that interrupt each other all count" {
  tab = open_tab("/")
  make_calls(tab, "B/D B/A")
  wait(150ms)
  tab.click("Undo")
  make_calls(tab, "A/B C/F")
  wait(1s)
  expect seating(tab) == "DABECF"
  expect crossings_in(tab, ".braid") == "B/D C/F A/B"
}

test "Undo all puts the dogs back, and then there's nothing to undo" {
  tab = open_tab("/")
  make_calls(tab, "B/D B/A E/F")
  tab.click("Undo all")
  wait(1s)
  expect seating(tab) == "BDAEFC" and tab.is_visible("0 calls")
  expect tab.is_disabled("Undo") and tab.is_disabled("Undo all")
}

test "Undo all doesn't ask about three calls" {
  tab = open_tab("/")
  make_calls(tab, "F/C A/D A/B")
  tab.click("Undo all")
  expect tab.is_visible("0 calls") and tab.count(css("dialog")) == 0
}

test "Undo all asks about four calls, and only undoes them if it's told to" {
  (answer, left) = each(("Undo them", "0 calls"), ("Keep them", "4 calls"), ("escape", "4 calls"))
  tab = open_tab("/")
  make_calls(tab, "F/C A/D A/B E/C")
  tab.click("Undo all")
  expect tab.is_visible("Undo all 4 calls?") and tab.count(css("dialog")) == 1
  if answer == "escape" { tab.press(answer) } else { tab.click(answer) }
  expect tab.is_visible(left) and tab.count(css("dialog")) == 0
  tab.reload()
  expect tab.is_visible(left)
}

test "stray keys lose no call while Undo all is asking" {
  tab = open_tab("/")
  make_calls(tab, "F/C A/D A/B E/C")
  tab.click("Undo all")
  for key in ["ctrl+z", "enter"] { tab.press(key) }
  expect tab.is_visible("4 calls") and tab.count(css("dialog")) == 0
}

test "Undo all leaves calls alone that another tab has changed since it asked" {
  (asker, other) = (open_tab("/"), open_tab("/"))
  make_calls(asker, "F/C A/D A/B E/C")
  asker.click("Undo all")
  make_calls(other, "D/C")
  asker.click("Undo them")
  expect asker.is_visible("5 calls") and other.is_visible("5 calls")
}

test "Undo all goes ahead if another tab has played on, and left the calls as they were" {
  (asker, other) = (open_tab("/"), open_tab("/"))
  make_calls(asker, "F/C A/D A/B E/C")
  asker.click("Undo all")
  (has_peeked, peeks) = each((true, "1 peek"), (false, "0 peeks"))
  if has_peeked {
    peek_at(other, "ABC")
  } else {
    make_calls(other, "D/C")
    other.click("Undo")
  }

  asker.click("Undo them")
  expect [asker, other].all(tab => tally_in(tab) == peeks and tab.is_visible("0 calls"))
}

test "Undo all leaves the calls alone if another tab has dropped the hedge since it asked" {
  (asker, other) = (open_tab("/"), open_tab("/"))
  make_calls(asker, wrong_last_call)
  asker.click("Undo all")
  other.click("Drop the hedge")
  asker.click("Undo them")
  expect asker.is_visible("5 calls") and other.is_visible("5 calls")
}

test "the hedge stays up if another tab has played on since it asked" {
  (asker, other) = (open_tab("/"), open_tab("/"))
  make_calls(asker, "F/C")
  asker.click("Drop the hedge")
  match each("call", "peek", "call and undo") {
    "call" => make_calls(other, "A/D")
    "peek" => peek_at(other, "ABC")
    else => {
      make_calls(other, "A/D")
      other.click("Undo")
    }
  }

  asker.click("Drop it")
  wait(1s)
  expect [asker, other].all(tab => tab.count(css(".hedge.fallen")) == 0)
}

test "the hedge still drops if another tab has only played another round since it asked" {
  (asker, other) = (open_tab("/"), open_tab("/?walk=stroll&tangle=2"))
  asker.click("Drop the hedge")
  peek_at(other, "ABC")
  asker.click("Drop it")
  wait(1s)
  expect asker.count(css(".hedge.fallen")) == 1
}
