// Playing while the browser's storage is full, or has a diary that can't be read.
import random
import test_tabs { BrowserTab, css, open_tab, wait }
import ./planting { diary_of, old_area, plant, set_aside_in, sleep_through, todays_area }
import ./player { is_in_sight, make_calls, peek_at, reveal_result, seating, tally_in }
import ./rules/notation { initials }
import ./rules/trio { all_trios }
import ./samples { winning_calls }

with test_tabs

const warning = "Your moves aren't being saved"

// Whether the page warns, in a way that a screen reader announces.
fn warns(tab: BrowserTab) -> Bool { tab.texts(css("[role=alert] p")) == [warning] }

fn counts_in(tab: BrowserTab) -> Text { "{tally_in(tab)}, {tab.texts(css(".call-count"))[0]}" }

test "once there's room, the next move saves the unsaved ones, and keeps another tab's round" {
  first = open_tab("/")
  first.set_storage_full(true)
  peek_at(first, "ABD")
  expect warns(first) and not first.is_visible("Dismiss")
  first.set_storage_full(false)
  second = open_tab("/?walk=stroll&tangle=2")
  peek_at(second, "ABC")
  expect warns(first) and not warns(second)
  make_calls(first, "F/C")
  expect not warns(first)
  make_calls(first, "A/D A/B E/C D/C")
  reveal_result(first)
  for tab in [first, second] { tab.reload() }
  expect counts_in(first) == "1 peek, 5 calls" and first.is_visible("You earned 3 bones")
  expect counts_in(second) == "1 peek, 0 calls"
}

test "unsaved moves give way to another tab that has played on in their round" {
  (first, second) = (open_tab("/"), open_tab("/"))
  peek_at(first, "ABD")
  first.set_storage_full(true)
  make_calls(first, "F/C")
  expect warns(first)
  first.set_storage_full(false)
  make_calls(second, "A/D")
  wait(1s)
  for _ in 0..2 {
    for tab in [first, second] {
      expect counts_in(tab) == "1 peek, 1 call" and seating(tab) == "BADEFC" and not warns(tab)
      tab.reload()
    }
  }
}

test "a tab that didn't hear of the other's move catches up in place of its own, and saves the rest" {
  (player, sleeper) = (open_tab("/", browser: "other"), open_tab("/?walk=stroll&tangle=2"))
  sleeper.set_storage_full(true)
  peek_at(sleeper, "ABC")
  sleeper.click("Tangle before")
  peek_at(sleeper, "DEF")
  sleeper.set_storage_full(false)

  // The other tab has played on even if it then undid its move.
  make_calls(player, "A/D")
  if each(false, true) { player.click("Undo") }
  sleep_through(sleeper, player)
  make_calls(sleeper, "F/C")
  for _ in 0..2 {
    expect counts_in(sleeper) == counts_in(player) and not warns(sleeper)
    sleeper.reload()
  }

  sleeper.click("Tangle after")
  expect counts_in(sleeper) == "1 peek, 0 calls"
}

test "an unsaved win is warned of on the next tangle, and saved even if storage was cleared" {
  tab = open_tab("/")
  peek_at(tab, "ABD")
  tab.set_storage_full(true)
  make_calls(tab, winning_calls)
  reveal_result(tab)
  tab.click("Next tangle")
  tab.set_storage_full(false)
  if each(false, true) { plant(tab, none) }
  expect warns(tab) and tab.texts(css(".hoard")) == ["3 bones"]
  peek_at(tab, "ABC")
  expect not warns(tab)
  tab.visit("/")
  expect tab.is_visible("No. 2") and tab.texts(css(".hoard")) == ["3 bones"]
}

test "a diary that can't be read is set aside, and not saved over" {
  tab = open_tab("/")
  plant(tab, "woof")
  peek_at(tab, "ABD")
  tab.reload()
  expect tally_in(tab) == "1 peek" and set_aside_in(tab) == "woof"
}

test "a diary that's cut short opens as a new one, and stays put until there's room to set it aside" {
  tab = open_tab("/")
  make_calls(tab, winning_calls)
  reveal_result(tab)
  whole = diary_of(tab) else panic("the win was saved")
  cut = whole.first_bytes(whole.size - 5)
  plant(tab, cut)
  tab.reload()
  expect tab.is_visible("0 bones") and counts_in(tab) == "0 peeks, 0 calls"
  expect not warns(tab) and not tab.is_visible("Dismiss")
  tab.set_storage_full(true)
  peek_at(tab, "ABD")
  expect warns(tab) and diary_of(tab) == cut and set_aside_in(tab) is none
  tab.set_storage_full(false)
  make_calls(tab, "F/C")
  expect not warns(tab) and set_aside_in(tab) == cut
  tab.reload()
  expect tab.is_visible("0 bones") and counts_in(tab) == "1 peek, 1 call"
}

test "the switch for the ticks isn't a move, so it gets the usual notice and not the warning" {
  tab = open_tab("/")
  tab.set_storage_full(true)
  tab.click("Tick off my calls")
  expect not tab.is_checked("Tick off my calls")
  expect tab.is_visible("Dismiss") and not tab.is_visible(warning)
  tab.set_storage_full(false)
  tab.reload()
  expect tab.is_checked("Tick off my calls")
}

test "the game can be played when storage is spoiled and full" {
  tab = open_tab("/")
  plant(tab, "woof", area: each(todays_area, old_area))
  tab.set_storage_full(true)
  tab.reload()
  make_calls(tab, winning_calls)
  reveal_result(tab)
  expect tab.is_visible("You earned 3 bones")
}

// Scrolls down the whole page. `controls` are those that the warning has to be in sight with.
fn look_over(tab: BrowserTab, height: Int, controls: Str) {
  tab.scroll_by(css("main"), 0, -5000)
  for _ in 0..=(tab.bounding_box(css("main")).height.to_int_clamped(height, 5000) - height) / 40 {
    box = tab.bounding_box(css(".unsaved"))
    expect not tab.bounding_boxes(css("button, label")).any(button => button.overlaps(box))
    if is_in_sight(tab, controls, height) { expect is_in_sight(tab, ".unsaved", height) }
    tab.scroll_by(css("main"), 0, 40)
  }
}

test "on any screen, the warning shows with the picker and with the dogs, and covers no button" {
  set_time_limit(120s)
  (width, height) = each((320, 568), (390, 800), (667, 375), (932, 430), (1280, 800))
  tab = open_tab("/")
  tab.resize(width, height)
  tab.set_storage_full(true)
  peek_at(tab, "ABD")
  look_over(tab, height, ".picker")
  make_calls(tab, winning_calls)
  look_over(tab, height, ".dog")
  reveal_result(tab)
  expect is_in_sight(tab, ".unsaved, .prize button", height)
  look_over(tab, height, ".board")
}

// Before it plays, a tab goes to one of two tangles. The first tab peeks, and the second calls.
data Turn { tab: Int, round: Int, is_full: Bool }

data Counts { peeks: Int = 0, calls: Int = 0 }

fn Counts.words(self) -> Text {
  "{@peeks.with_noun("peek", "peeks")}, {@calls.with_noun("call", "calls")}"
}

fn go_to(tab: BrowserTab, round: Int) {
  if tab.is_visible("No. {round + 1}") { return }
  tab.click(if round == 0 { "Tangle before" } else { "Tangle after" })
}

test "every move is saved or warned of, and none is saved over another tab's" {
  set_time_limit(120s)
  var rng = random.new(each(0..12))
  tabs = [open_tab("/"), open_tab("/")]
  for tab in tabs { tab.set_frame_rate(1) }
  var saved = [Counts {}; 2], unsaved = [Map<Int, Counts>(), Map<Int, Counts>()]
  for _ in 0..12 {
    turn = Turn { tab: rng.below(2), round: rng.below(2), is_full: rng.below(2) == 0 }
    tab = tabs[turn.tab]
    tab.set_storage_full(turn.is_full)
    go_to(tab, turn.round)
    edit counts = unsaved[turn.tab].get_or_insert(turn.round, saved[turn.round])
    expect counts_in(tab) == counts.words()
    if turn.tab == 0 {
      peek_at(tab, initials(all_trios[counts.peeks].dogs()))
      counts.peeks += 1
    } else {
      tab.click(css(".arrows > :first-child button"))
      counts.calls += 1
    }

    if not turn.is_full {
      for round, kept in replace(edit unsaved[turn.tab], Map()) {
        saved[round] = kept
        _ = unsaved[1 - turn.tab].swap_remove(round)
      }
    }

    for at in 0..2 { expect warns(tabs[at]) == (unsaved[at].size > 0) }
  }

  for round in 0..2 {
    tabs[0].visit("/?walk=stroll&tangle={round + 1}")
    expect counts_in(tabs[0]) == saved[round].words()
  }
}
