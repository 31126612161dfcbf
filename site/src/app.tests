import test_tabs { css, open_tab }
import ./player { make_calls, peek_at, reveal_result }
import ./samples { winning_calls }

with test_tabs

test "the page fits a phone from the first peek to the prize" {
  tab = open_tab("/")
  tab.resize(each(320, 390), 800)
  peek_at(tab, "ABC ABD ABE ABF")
  make_calls(tab, winning_calls)
  expect not tab.overflows_horizontally(css("html"))
    and not tab.overflows_horizontally(css(".board"))

  // The views and the arrows are on the screen together.
  (views, board) = (tab.bounding_box(css(".views")), tab.bounding_box(css(".board")))
  expect board.y + board.height - views.y < 740.0

  reveal_result(tab)
  expect tab.is_visible("Next tangle") and not tab.overflows_horizontally(css("html"))
}

test "on a phone, the line about the braids that fit is all on the screen" {
  tab = open_tab("/?walk=walkies&tangle=6")
  tab.resize(320, 800)
  peek_at(tab, each("CEF ABD CDE BCE", "CEF ABD CDE BCE BCD"))
  (line, views) = (tab.bounding_box(css(".fit")), tab.bounding_box(css(".views")))
  expect line.x >= 0.0 and line.x + line.width <= 320.0 and not line.overlaps(views)
  expect not tab.overflows_horizontally(css(".fit"))
}

test "on a phone, a new view is brought into sight" {
  tab = open_tab("/")
  tab.resize(390, 800)
  peek_at(tab, "ABC ABD ABE ABF ACD")
  tab.scroll_by(css(".views"), 300, 0)
  peek_at(tab, "DEF")
  expect tab.bounding_box(css(".view:first-child")).x >= 0.0
}

test "in a short window, a little scrolling brings the park's buttons into sight" {
  tab = open_tab("/")
  tab.resize(1093, 500)
  peek_at(tab, "ABC ABD ABE ABF ACD ACE ACF ADE")
  tab.scroll_by(css("h1"), 0, 150)
  button = tab.bounding_box("Drop the hedge")
  expect button.y + button.height <= 500.0
}

test "in any wide window, the dogs and their buttons stay in sight while the views scroll by" {
  (width, height) = each((901, 400), (1280, 580), (1366, 650), (1920, 1000))
  tab = open_tab("/")
  tab.resize(width, height)
  peek_at(tab, "ABC ABD ABE ABF ACD ACE ACF ADE ADF")
  for _ in 0..2 {
    tab.scroll_by(css("main"), 0, 250)
    (dog, toolbar) =
      (tab.bounding_box(css(".handle[data-dog=fig]")), tab.bounding_box(css(".toolbar")))
    expect dog.y >= 0.0 and toolbar.y + toolbar.height <= F64(height)
  }
}

test "random presses and reloads never break the page" {
  set_time_limit(120s)
  tab = open_tab(each("/", "/?walk=zoomies&tangle=7"))
  tab.set_frame_rate(10)
  tab.run_random_steps(120)
}
