// Diaries as earlier versions of the page saved them.
import test_tabs { css, open_blank_tab, open_tab }
import ./planting { old_area, plant }
import ./player { crossings_in, peek_at, standing, tally_in }
import ./samples { third_squirrel }

with test_tabs

// Players have text like this in their browsers, so it mustn't be rewritten to suit a change.
const first_diary = `{"entries":[{"puzzle":{"walk":"stroll","number":1},"peeks":[],"unseen_calls":[`
  + `{"gap":4,"is_left_over":true},{"gap":1,"is_left_over":false},{"gap":0,"is_left_over":false},`
  + `{"gap":3,"is_left_over":true},{"gap":2,"is_left_over":true},{"gap":4,"is_left_over":true}],`
  + `"open_calls":[{"gap":4,"is_left_over":false}],"bones":1},`
  + `{"puzzle":{"walk":"squirrel","number":3},`
  + `"peeks":[{"first":"alfie","second":"dot","third":"enzo"}],`
  + `"unseen_calls":[{"gap":0,"is_left_over":true}],"bones":0}]}`

test "rounds that the first version saved still open as they were left" {
  tab = open_tab("/")
  plant(tab, first_diary, area: old_area)
  tab.visit("/")
  expect tab.address() == third_squirrel and tab.is_visible("1 peek")
  expect crossings_in(tab, ".view") == "E/D D/E D/A A/E E/A"
  expect crossings_in(tab, ".braid") == "D/B"
  tab.visit("/?walk=stroll&tangle=1")
  expect tab.is_visible("You earned 1 bone") and tab.is_visible("7 calls")
}

// This has F/C A/D before the drop and B/A after. Players have text like it in their browsers, so
// it mustn't be rewritten to suit a change.
const earlier_miss = `{"entries":[{"puzzle":{"walk":"stroll","number":1},"peeks":[],`
  + `"unseen_calls":[{"gap":4,"is_left_over":true},{"gap":1,"is_left_over":false}],`
  + `"open_calls":[{"gap":0,"is_left_over":true}],"bones":0,"sniffs":1}]}`

test "a miss that an earlier version saved can be undone" {
  tab = open_tab("/")
  plant(tab, earlier_miss, area: old_area)
  tab.reload()
  expect standing(tab) == ("3 calls", "ABDECF")
  for _ in 0..2 { tab.click("Undo") }
  tab.reload()
  expect standing(tab) == ("1 call", "BDAECF") and tally_in(tab) == "0 peeks, 1 sniff"
}

// The version before saves outlasted a crash wrote this, for a win on No. 1 and a peek on No. 2.
const diary_in_local = `{"entries":[{"puzzle":{"walk":"stroll","number":1},"peeks":[],`
  + `"unseen_calls":[{"gap":4,"is_left_over":true},{"gap":1,"is_left_over":false},`
  + `{"gap":0,"is_left_over":false},{"gap":3,"is_left_over":true},{"gap":2,"is_left_over":true}],`
  + `"open_calls":[],"bones":3,"sniffs":0},{"puzzle":{"walk":"stroll","number":2},`
  + `"peeks":[{"first":"alfie","second":"biscuit","third":"coco"}],`
  + `"unseen_calls":[],"bones":0,"sniffs":0}]}`

test "the rounds and bones from before saves outlasted a crash carry over" {
  tab = open_blank_tab()
  plant(tab, diary_in_local, area: old_area)
  tab.visit("/")
  expect tab.is_visible("No. 2") and tab.is_visible("1 peek")
  expect tab.texts(css(".hoard")) == ["3 bones"]
  peek_at(tab, "DEF")
  tab.reload()
  expect tab.is_visible("2 peeks") and tab.texts(css(".hoard")) == ["3 bones"]
}

test "an older tab's rounds count, apart from those that this version has saved" {
  tab = open_tab("/?walk=stroll&tangle=2")
  peek_at(tab, "ABD DEF")
  plant(tab, diary_in_local, area: old_area)
  for _ in 0..2 {
    expect tab.is_visible("2 peeks") and tab.texts(css(".hoard")) == ["3 bones"]
    tab.visit("/")
  }
}
