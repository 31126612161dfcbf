import test_tabs { BrowserTab, css, open_tab }
import ./player { is_in_sight, make_calls, peek_at, reveal_result }
import ./samples { lookalike_calls, third_squirrel, winning_calls }

with test_tabs

test "the page fits a phone from the first peek to the prize" {
  tab = open_tab("/")
  tab.resize(each(320, 390), 800)
  peek_at(tab, "ABC ABD ABE ABF")
  make_calls(tab, winning_calls)
  expect not tab.overflows_horizontally(css("html"))
    and not tab.overflows_horizontally(css(".board"))

  // The views and the arrows are on the screen together.
  (views, board) = (tab.bounding_box(css(".views")), tab.bounding_box(css(".board")))
  expect board.y + board.height - views.y < 740.0

  reveal_result(tab)
  expect tab.is_visible("Next tangle") and not tab.overflows_horizontally(css("html"))
}

test "on a phone, the line about the braids that fit is all on the screen" {
  tab = open_tab("/?walk=walkies&tangle=6")
  tab.resize(320, 800)
  peek_at(tab, each("CEF ABD CDE BCE", "CEF ABD CDE BCE BCD"))
  (line, views) = (tab.bounding_box(css(".fit")), tab.bounding_box(css(".views")))
  expect line.x >= 0.0 and line.x + line.width <= 320.0 and not line.overlaps(views)
  expect not tab.overflows_horizontally(css(".fit"))
}

test "on a phone, a new view is brought into sight" {
  tab = open_tab("/")
  tab.resize(390, 800)
  peek_at(tab, "ABC ABD ABE ABF ACD")
  tab.scroll_by(css(".views"), 300, 0)
  peek_at(tab, "DEF")
  expect tab.bounding_box(css(".view:first-child")).x >= 0.0
}

test "in a short window, a little scrolling brings the park's buttons into sight" {
  tab = open_tab("/")
  tab.resize(1093, 500)
  peek_at(tab, "ABC ABD ABE ABF ACD ACE ACF ADE")
  tab.scroll_by(css("h1"), 0, 150)
  button = tab.bounding_box("Drop the hedge")
  expect button.y + button.height <= 500.0
}

test "in any wide window, the dogs and their buttons stay in sight while the views scroll by" {
  (width, height) = each((901, 400), (1280, 580), (1366, 650), (1920, 1000))
  tab = open_tab("/")
  tab.resize(width, height)
  peek_at(tab, "ABC ABD ABE ABF ACD ACE ACF ADE ADF")
  for _ in 0..2 {
    tab.scroll_by(css("main"), 0, 250)
    (dog, toolbar) =
      (tab.bounding_box(css(".handle[data-dog=fig]")), tab.bounding_box(css(".toolbar")))
    expect dog.y >= 0.0 and toolbar.y + toolbar.height <= F64(height)
  }
}

const screens: List<(Int, Int)> = [(320, 568), (390, 664), (844, 390), (1093, 500), (1280, 800)]

test "on any screen, advice to peek is in sight along with the Peek button" {
  set_time_limit(120s)
  (width, height) = each(screens)
  tab = open_tab("/")
  tab.resize(width, height)
  tab.scroll_by(css("h1"), 0, 2000)
  tab.click("Sniff")
  expect is_in_sight(tab, ".advice", height) and is_in_sight(tab, ".peek", height)
}

test "on any screen, advice to undo and call is in sight along with the dogs and their buttons" {
  set_time_limit(120s)
  (width, height) = each(screens)
  tab = open_tab("/?walk=walkies&tangle=4")
  tab.resize(width, height)
  peek_at(tab, "DEF ABF BCF ACD ACE")
  make_calls(tab, "F/A F/C B/A D/E F/D E/F" + " A/B A/B".repeat(3))
  tab.press("s")
  expect is_in_sight(tab, ".advice", height)

  // This scrolls just far enough to show the buttons.
  toolbar = tab.bounding_box(css(".toolbar"))
  tab.scroll_by(css(".advice"), 0, toolbar.y + toolbar.height + 1.0 - F64(height))
  expect [".advice", ".arrows", ".toolbar"].all(part => is_in_sight(tab, part, height))
  expect not tab.bounding_box(css(".advice"))
    .overlaps(tab.bounding_box(css(".handle[data-dog=coco]")))
  expect not tab.overflows_horizontally(css(".toolbar"))
}

fn after_a_long_miss(width: Int, height: Int) -> BrowserTab {
  tab = open_tab(third_squirrel)
  tab.resize(width, height)
  make_calls(tab, lookalike_calls)
  reveal_result(tab)
  tab.scroll_by(css("h1"), 0, 2000)
  tab
}

test "on any screen, all that's under the park after a miss shows in full" {
  set_time_limit(120s)
  tab = after_a_long_miss(390, 800)
  expect tab.texts(css(".toolbar :is(p, button)"))
    == ["14 calls", "Not free yet. Keep calling!", "See why", "Undo", "Undo all"]
  for (width, height) in screens + [(390, 800), (360, 740), (381, 740), (901, 400)] {
    tab.resize(width, height)
    tab.scroll_by(css("h1"), 0, 2000)
    expect is_in_sight(tab, ".toolbar", height)
    for part in ["html", ".board", ".toolbar", ".not-free"] {
      expect not tab.overflows_horizontally(css(part))
    }
  }
}

test "on a phone, See why brings the verdict and the lesson into sight" {
  set_time_limit(120s)
  (width, height) = each((390, 800), (320, 568))
  tab = after_a_long_miss(width, height)
  expect not is_in_sight(tab, ".verdict h2", height)
  tab.click("See why")
  expect tab.texts(css(".verdict h2")) == ["Still tangled!"] and tab.is_focused(css(".verdict"))
  expect is_in_sight(tab, ".verdict h2", height) and is_in_sight(tab, ".lesson", height)
}

test "in a window that's shorter than the verdict, See why starts at its top" {
  set_time_limit(120s)
  tab = after_a_long_miss(844, 390)
  tab.click("See why")
  expect is_in_sight(tab, ".verdict h2", 390)
}

test "random presses and reloads never break the page" {
  set_time_limit(120s)
  tab = open_tab(each("/", "/?walk=zoomies&tangle=7"))
  tab.set_frame_rate(10)
  tab.run_random_steps(120)
}
