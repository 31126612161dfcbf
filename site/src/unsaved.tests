// Playing while the browser's storage is full.
import test_tabs { BrowserTab, css, open_tab, wait }
import ./player { make_calls, peek_at, reveal_result, seating, tally_in }
import ./rules/notation { initials }
import ./rules/trio { all_trios }

with test_tabs

const warning = "Your moves aren't being saved"

// Whether the page warns, in a way that a screen reader announces.
fn warns(tab: BrowserTab) -> Bool { tab.texts(css("[role=alert] p")) == [warning] }

fn counts_in(tab: BrowserTab) -> Text { "{tally_in(tab)}, {tab.texts(css(".call-count"))[0]}" }

test "once there's room, the next move saves the unsaved ones, and keeps another tab's round" {
  first = open_tab("/")
  first.set_storage_full(true)
  peek_at(first, "ABD")
  expect warns(first) and not first.is_visible("Dismiss")
  first.set_storage_full(false)
  second = open_tab("/?walk=stroll&tangle=2")
  peek_at(second, "ABC")
  expect warns(first) and not warns(second)
  make_calls(first, "F/C")
  expect not warns(first)
  make_calls(first, "A/D A/B E/C D/C")
  reveal_result(first)
  for tab in [first, second] { tab.reload() }
  expect counts_in(first) == "1 peek, 5 calls" and first.is_visible("You earned 3 bones")
  expect counts_in(second) == "1 peek, 0 calls"
}

test "unsaved moves give way to another tab that has played on in their round" {
  (first, second) = (open_tab("/"), open_tab("/"))
  peek_at(first, "ABD")
  first.set_storage_full(true)
  make_calls(first, "F/C")
  expect warns(first)
  first.set_storage_full(false)
  make_calls(second, "A/D")
  wait(1s)
  for _ in 0..2 {
    for tab in [first, second] {
      expect counts_in(tab) == "1 peek, 1 call" and seating(tab) == "BADEFC" and not warns(tab)
      tab.reload()
    }
  }
}

type OfTwo = Int where 0 <= it <= 1

// Before it plays, a tab goes to one of two tangles. The first tab peeks, and the second calls.
data Turn { tab: OfTwo, round: OfTwo, is_full: Bool }

data Counts { peeks: Int = 0, calls: Int = 0 }

fn Counts.words(self) -> Text {
  "{@peeks.with_noun("peek", "peeks")}, {@calls.with_noun("call", "calls")}"
}

fn go_to(tab: BrowserTab, round: OfTwo) {
  if tab.is_visible("No. {round + 1}") { return }
  tab.click(if round == 0 { "Tangle before" } else { "Tangle after" })
}

test "every move is saved or warned of, and none is saved over another tab's" (turns: [Turn; 6]) {
  set_time_limit(300s)
  tabs = [open_tab("/"), open_tab("/")]
  for tab in tabs { tab.set_frame_rate(1) }
  var saved = [Counts {}; 2], unsaved = [Map<Int, Counts>(), Map<Int, Counts>()]
  for turn in turns {
    tab = tabs[turn.tab]
    tab.set_storage_full(turn.is_full)
    go_to(tab, turn.round)
    edit counts = unsaved[turn.tab].get_or_insert(turn.round, saved[turn.round])
    expect counts_in(tab) == counts.words()
    if turn.tab == 0 {
      peek_at(tab, initials(all_trios[counts.peeks].dogs()))
      counts.peeks += 1
    } else {
      tab.click(css(".arrows > :first-child button"))
      counts.calls += 1
    }

    if not turn.is_full {
      for round, kept in replace(edit unsaved[turn.tab], Map()) {
        saved[round] = kept
        _ = unsaved[1 - turn.tab].swap_remove(round)
      }
    }

    for at in 0..2 { expect warns(tabs[at]) == (unsaved[at].size > 0) }
  }

  for round in 0..2 {
    tabs[0].visit("/?walk=stroll&tangle={round + 1}")
    expect counts_in(tabs[0]) == saved[round].words()
  }
}
