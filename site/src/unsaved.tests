// Playing while the browser's storage is full.
import test_tabs { BrowserTab, css, open_tab, wait }
import ./player { make_calls, peek_at, reveal_result, seating, tally_in }

with test_tabs

const warning = "Your moves aren't being saved"

// Whether the page warns, in a way that a screen reader announces.
fn warns(tab: BrowserTab) -> Bool { tab.texts(css("[role=alert] p")) == [warning] }

fn counts_in(tab: BrowserTab) -> Text { "{tally_in(tab)}, {tab.texts(css(".call-count"))[0]}" }

test "once there's room, the next move saves the unsaved ones, and keeps another tab's round" {
  first = open_tab("/")
  first.set_storage_full(true)
  peek_at(first, "ABD")
  expect warns(first) and not first.is_visible("Dismiss")
  first.set_storage_full(false)
  second = open_tab("/?walk=stroll&tangle=2")
  peek_at(second, "ABC")
  expect warns(first) and not warns(second)
  make_calls(first, "F/C")
  expect not warns(first)
  make_calls(first, "A/D A/B E/C D/C")
  reveal_result(first)
  for tab in [first, second] { tab.reload() }
  expect counts_in(first) == "1 peek, 5 calls" and first.is_visible("You earned 3 bones")
  expect counts_in(second) == "1 peek, 0 calls"
}

test "unsaved moves give way to another tab that has played on in their round" {
  (first, second) = (open_tab("/"), open_tab("/"))
  peek_at(first, "ABD")
  first.set_storage_full(true)
  make_calls(first, "F/C")
  expect warns(first)
  first.set_storage_full(false)
  make_calls(second, "A/D")
  wait(1s)
  for _ in 0..2 {
    for tab in [first, second] {
      expect counts_in(tab) == "1 peek, 1 call" and seating(tab) == "BADEFC" and not warns(tab)
      tab.reload()
    }
  }
}
