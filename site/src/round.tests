import test_tabs { BrowserTab, TabStorageArea, css, open_blank_tab, open_tab, wait }
import ./player { crossings_in, make_calls, peek_at, reveal_result, seating }
import ./samples { third_squirrel, winning_calls, wrong_third_call }

with test_tabs

fn win_first_stroll(tab: BrowserTab) {
  make_calls(tab, winning_calls)
  reveal_result(tab)
}

test "a round that's half played outlasts a visit to another walk, and a reload" {
  tab = open_tab("/?walk=stroll&tangle=2")
  peek_at(tab, "ABC")
  make_calls(tab, "D/F")
  tab.click("Walkies")
  tab.reload()
  tab.click("Stroll")
  expect tab.is_visible("No. 2") and seating(tab) == "BCEADF"
  expect crossings_in(tab, ".view") == "B/A C/A" and crossings_in(tab, ".braid") == "D/F"
}

test "a new visit goes on with the round that was played last" {
  tab = open_tab("/")
  peek_at(tab, "ABC")
  tab.visit("/?walk=zoomies&tangle=4")
  peek_at(tab, "ABC DEF")
  tab.visit("/")
  expect tab.address() == "/?walk=zoomies&tangle=4" and tab.is_visible("2 peeks")
}

test "an undo with nothing to undo doesn't lose the player's place" {
  tab = open_tab("/?walk=stroll&tangle=30")
  peek_at(tab, "ABC")
  tab.visit("/?walk=stroll&tangle=2")
  tab.press("ctrl+z")
  tab.visit("/")
  expect tab.address() == "/?walk=stroll&tangle=30"
}

test "a reload doesn't put the hedge back up" {
  tab = open_tab("/")
  make_calls(tab, wrong_third_call)
  tab.click("Drop the hedge")
  tab.reload()
  expect tab.is_visible("Still tangled!") and crossings_in(tab, ".braid") == "A/B B/A"
}

test "bones add up over the tangles, and a new visit starts at one that isn't won" {
  tab = open_tab("/")
  peek_at(tab, "ABC ABD ABE ABF DEF")
  win_first_stroll(tab)
  tab.click("Next tangle")
  make_calls(tab, "D/F A/E C/A E/D B/A")
  reveal_result(tab)
  tab.visit("/")
  expect tab.is_visible("No. 3") and tab.texts(css(".hoard")) == ["5 bones"]
  tab.visit("/?walk=stroll&tangle=1")
  expect tab.is_visible("You earned 2 bones") and tab.texts(css(".hoard")) == ["5 bones"]
}

test "the count of bones doesn't give the verdict away" {
  tab = open_tab("/")
  make_calls(tab, winning_calls)
  tab.click("Drop the hedge")
  wait(1s)
  expect tab.texts(css(".hoard")) == ["0 bones"]
}

test "two tabs on one tangle play the same round, and a tab on another keeps its own" {
  (first, second, other) = (open_tab("/"), open_tab("/"), open_tab("/?walk=stroll&tangle=2"))
  peek_at(first, "ABC")
  make_calls(other, "D/F")
  peek_at(second, "DEF")
  win_first_stroll(first)
  expect first.is_visible("2 peeks") and second.is_visible("You earned 3 bones")
  other.reload()
  expect other.is_visible("1 call") and other.texts(css(".hoard")) == ["3 bones"]
}

test "a tab that missed a win doesn't erase it" {
  (winner, sleeper) = (open_tab("/", browser: "other"), open_tab("/"))
  win_first_stroll(winner)
  sleeper.store(
    each(TabStorageArea.unsent, TabStorageArea.local),
    "diary",
    winner.stored(:unsent, "diary"),
    is_heard: false,
  )
  make_calls(sleeper, "F/C")
  sleeper.reload()
  expect sleeper.texts(css(".hoard")) == ["3 bones"] and sleeper.is_visible("Good dogs!")
}

test "the game can be played when storage is spoiled and full" {
  tab = open_tab("/")
  tab.store(each(TabStorageArea.unsent, TabStorageArea.local), "diary", "woof")
  tab.set_storage_full(true)
  tab.reload()
  win_first_stroll(tab)
  expect tab.is_visible("You earned 3 bones")
}

// Players have text like this in their browsers, so it mustn't be rewritten to suit a change.
const first_diary = `{"entries":[{"puzzle":{"walk":"stroll","number":1},"peeks":[],"unseen_calls":[`
  + `{"gap":4,"is_left_over":true},{"gap":1,"is_left_over":false},{"gap":0,"is_left_over":false},`
  + `{"gap":3,"is_left_over":true},{"gap":2,"is_left_over":true},{"gap":4,"is_left_over":true}],`
  + `"open_calls":[{"gap":4,"is_left_over":false}],"bones":1},`
  + `{"puzzle":{"walk":"squirrel","number":3},`
  + `"peeks":[{"first":"alfie","second":"dot","third":"enzo"}],`
  + `"unseen_calls":[{"gap":0,"is_left_over":true}],"bones":0}]}`

test "rounds that the first version saved still open as they were left" {
  tab = open_tab("/")
  tab.store(:local, "diary", first_diary)
  tab.visit("/")
  expect tab.address() == third_squirrel and tab.is_visible("1 peek")
  expect crossings_in(tab, ".view") == "E/D D/E D/A A/E E/A"
  expect crossings_in(tab, ".braid") == "D/B"
  tab.visit("/?walk=stroll&tangle=1")
  expect tab.is_visible("You earned 1 bone") and tab.is_visible("7 calls")
}

// The version before saves outlasted a crash wrote this, for a win on No. 1 and a peek on No. 2.
const diary_in_local = `{"entries":[{"puzzle":{"walk":"stroll","number":1},"peeks":[],`
  + `"unseen_calls":[{"gap":4,"is_left_over":true},{"gap":1,"is_left_over":false},`
  + `{"gap":0,"is_left_over":false},{"gap":3,"is_left_over":true},{"gap":2,"is_left_over":true}],`
  + `"open_calls":[],"bones":3,"sniffs":0},{"puzzle":{"walk":"stroll","number":2},`
  + `"peeks":[{"first":"alfie","second":"biscuit","third":"coco"}],`
  + `"unseen_calls":[],"bones":0,"sniffs":0}]}`

test "the rounds and bones from before saves outlasted a crash carry over" {
  tab = open_blank_tab()
  tab.store(:local, "diary", diary_in_local)
  tab.visit("/")
  expect tab.is_visible("No. 2") and tab.is_visible("1 peek")
  expect tab.texts(css(".hoard")) == ["3 bones"]
  peek_at(tab, "DEF")
  tab.reload()
  expect tab.is_visible("2 peeks") and tab.texts(css(".hoard")) == ["3 bones"]
}

test "an older tab's rounds count, apart from those that this version has saved" {
  tab = open_tab("/?walk=stroll&tangle=2")
  peek_at(tab, "ABD DEF")
  tab.store(:local, "diary", diary_in_local)
  for _ in 0..2 {
    expect tab.is_visible("2 peeks") and tab.texts(css(".hoard")) == ["3 bones"]
    tab.visit("/")
  }
}
