// What's in sight after a sniff, as the hedge falls, and once the verdict is in.
import test_tabs { BrowserTab, becomes_true, css, open_tab, wait }
import ./planting { open_after }
import ./player { drop_hedge, is_in_sight, make_calls, peek_at, reveal_result }
import ./rules/tangle { Puzzle, Walk }
import ./rules/trio { all_trios }
import ./samples {
  enough_peeks, lookalike_calls, lookalike_peeks, third_squirrel, winning_calls,
  wrong_last_two_calls,
}

with test_tabs

fn in_a_window(address: Str, width: Int, height: Int) -> BrowserTab {
  tab = open_tab(address)
  tab.resize(width, height)
  tab
}

fn scroll_to_foot(tab: BrowserTab) { tab.scroll_by(css("h1"), 0, 2000) }

const screens: List<(Int, Int)> = [(320, 568), (390, 664), (844, 390), (1093, 500), (1280, 800)]

test "on any screen, advice to peek is in sight along with the Peek button" {
  set_time_limit(120s)
  (width, height) = each(screens)
  tab = in_a_window("/", width, height)
  scroll_to_foot(tab)
  tab.click("Sniff")
  expect is_in_sight(tab, ".advice", height) and is_in_sight(tab, ".peek", height)
}

test "on any screen, advice to undo and call is in sight along with the dogs and their buttons" {
  set_time_limit(120s)
  (width, height) = each(screens)
  tab = in_a_window("/?walk=walkies&tangle=4", width, height)
  peek_at(tab, "DEF ABF BCF ACD ACE")
  make_calls(tab, "F/A F/C B/A D/E F/D E/F" + " A/B A/B".repeat(3))
  tab.press("s")
  expect is_in_sight(tab, ".advice", height)

  // This scrolls just far enough to show the buttons.
  toolbar = tab.bounding_box(css(".toolbar"))
  tab.scroll_by(css(".advice"), 0, toolbar.y + toolbar.height + 1.0 - F64(height))
  expect [".advice", ".arrows", ".toolbar"].all(part => is_in_sight(tab, part, height))
  expect not tab.bounding_box(css(".advice"))
    .overlaps(tab.bounding_box(css(".handle[data-dog=coco]")))
  expect not tab.overflows_horizontally(css(".toolbar"))
}

// Scrolls just far enough to see "Drop the hedge".
fn scroll_to_drop(tab: BrowserTab, height: Int) {
  tab.scroll_by(css("main"), 0, -5000)
  button = tab.bounding_box("Drop the hedge")
  tab.scroll_by(css("main"), 0, (button.y + button.height - F64(height)).ceil())
}

fn expect_a_miss_in_sight(tab: BrowserTab, calls: Int, height: Int) {
  expect tab.texts(css(".toolbar :is(p, button)"))
    == ["{calls} calls", "Not free yet. Keep calling!", "See why", "Undo", "Undo all"]
  expect is_in_sight(tab, ".dog, .arrows button, .toolbar :is(p, button)", height)
}

test "after a miss on a phone, the dogs and all that's under them are in sight" {
  set_time_limit(120s)
  (width, height) = each((390, 800), (375, 667))
  tab = in_a_window("/", width, height)
  peek_at(tab, enough_peeks)
  make_calls(tab, wrong_last_two_calls)
  scroll_to_drop(tab, height)
  reveal_result(tab)
  expect_a_miss_in_sight(tab, 5, height)
}

test "they're in sight after a long miss too" {
  set_time_limit(120s)
  (width, height, peeks) = each((390, 800, ""), (320, 568, ""), (412, 915, lookalike_peeks))
  tab = in_a_window(third_squirrel, width, height)
  peek_at(tab, peeks)
  make_calls(tab, lookalike_calls)
  scroll_to_drop(tab, height)
  reveal_result(tab)
  expect_a_miss_in_sight(tab, 14, height)
}

test "after a win on a phone, the prize is in sight" {
  set_time_limit(120s)
  tab = in_a_window("/", 390, 800)
  peek_at(tab, enough_peeks)
  make_calls(tab, winning_calls)
  scroll_to_drop(tab, 800)
  reveal_result(tab)
  expect tab.texts(css(".prize :is(h2, button)")) == ["You earned 3 bones", "Next tangle"]
  expect is_in_sight(tab, ".prize", 800) and tab.is_focused("Next tangle")
}

// The last is wide enough to have the park beside the views.
const phones: List<(Int, Int)> = [
  (320, 568), (360, 740), (390, 664), (430, 932), (568, 320), (844, 390), (932, 430),
]

test "on any phone, with any number of peeks, the dogs stay in sight from the drop to the verdict" {
  set_time_limit(120s)
  (width, height) = each(phones)
  (walk, peeks) = each((Walk.stroll, 0), (Walk.squirrel, 1), (Walk.zoomies, 20))
  puzzle = Puzzle { walk, number: 3 }
  tab = open_after(puzzle, game => for trio in all_trios[..peeks] { game.peek(trio) })
  tab.resize(width, height)
  scroll_to_drop(tab, height)
  drop_hedge(tab)
  while tab.is_visible("Down comes the hedge…") {
    expect is_in_sight(tab, ".dog", height)
    wait(500ms)
  }

  expect_a_miss_in_sight(tab, 0, height)
}

test "a player who scrolls away during the fall is left there, win or miss" {
  set_time_limit(120s)
  (width, height) = each((320, 568), (390, 800), (844, 390), (932, 430))
  (calls, verdict) = each((wrong_last_two_calls, "Still tangled!"), (winning_calls, "Good dogs!"))
  tab = in_a_window("/", width, height)
  peek_at(tab, "ABD")
  make_calls(tab, calls)
  scroll_to_drop(tab, height)
  drop_hedge(tab)
  wait(500ms)
  tab.scroll_by(css("main"), 0, -5000)
  title = tab.bounding_box(css("h1"))
  expect becomes_true(10s, () => tab.is_visible(verdict))
  wait(1s)
  expect tab.bounding_box(css("h1")) == title and is_in_sight(tab, "h1", height)
}

// The first is the smallest in which the whole park fits beside the views.
test "in a large window the park can't be scrolled away from, so a win takes the focus" {
  set_time_limit(120s)
  (width, height) = each((901, 621), (1279, 719), (1280, 720))
  tab = in_a_window("/", width, height)
  peek_at(tab, "ABC ABD ABE ABF ACD ACE ACF ADE ADF")
  make_calls(tab, winning_calls)
  drop_hedge(tab)
  tab.scroll_by(css("main"), 0, each(-5000.0, 5000.0))
  expect is_in_sight(tab, ".toolbar", height)
  expect becomes_true(10s, () => tab.is_visible("Good dogs!")) and tab.is_focused("Next tangle")
}

fn after_a_long_miss(width: Int, height: Int) -> BrowserTab {
  tab = in_a_window(third_squirrel, width, height)
  make_calls(tab, lookalike_calls)
  scroll_to_drop(tab, height)
  reveal_result(tab)
  tab
}

test "on any screen, all that's under the park after a miss shows in full" {
  set_time_limit(120s)
  tab = after_a_long_miss(390, 800)
  expect tab.texts(css(".toolbar :is(p, button)"))
    == ["14 calls", "Not free yet. Keep calling!", "See why", "Undo", "Undo all"]
  for (width, height) in screens + [(390, 800), (360, 740), (381, 740), (901, 400)] {
    tab.resize(width, height)
    scroll_to_foot(tab)
    expect is_in_sight(tab, ".toolbar", height)
    for part in ["html", ".board", ".toolbar", ".not-free"] {
      expect not tab.overflows_horizontally(css(part))
    }
  }
}

test "on a phone, See why brings the verdict and the lesson into sight" {
  set_time_limit(120s)
  (width, height) = each((390, 800), (320, 568))
  tab = after_a_long_miss(width, height)
  scroll_to_foot(tab)
  expect not is_in_sight(tab, ".verdict h2", height)
  tab.click("See why")
  expect tab.texts(css(".verdict h2")) == ["Still tangled!"] and tab.is_focused(css(".verdict"))
  expect is_in_sight(tab, ".verdict h2", height) and is_in_sight(tab, ".lesson", height)
}

test "on a phone that's turned sideways, See why shows the headline and the lesson's sentence" {
  set_time_limit(120s)
  (width, height) = each((844, 390), (667, 375))
  tab = after_a_long_miss(width, height)
  if each(false, true) { scroll_to_foot(tab) }
  tab.click("See why")
  expect tab.texts(css(".verdict h2, .lesson p"))
    == ["Still tangled!", "A peek at Dot, Enzo and Fig would have warned you"]
  expect is_in_sight(tab, ".verdict h2, .lesson p", height)
}

test "in a window of any height, See why shows as much as fits, and the sentence above all" {
  set_time_limit(120s)
  width = each(320, 667, 932)
  tab = in_a_window(each("/", third_squirrel), width, 400)
  scroll_to_drop(tab, 400)
  reveal_result(tab)
  for height in 200..=680 by 40 {
    tab.resize(width, height)
    tab.click("See why")
    (headline, sentence) =
      (tab.bounding_box(css(".verdict h2")), tab.bounding_box(css(".lesson p")))
    expect is_in_sight(tab, ".lesson p", height) and tab.is_focused(css(".verdict"))
    if sentence.y + sentence.height - headline.y + 2.0 <= F64(height) {
      expect is_in_sight(tab, ".verdict h2", height)
    }

    if tab.bounding_box(css(".verdict")).height + 2.0 <= F64(height) {
      expect is_in_sight(tab, ".verdict", height)
    }
  }
}
