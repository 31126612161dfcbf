// What a phone shows as the hedge falls, and once the verdict is in.
import test_tabs { BrowserTab, css, open_tab, wait }
import ./player { is_in_sight, make_calls, peek_at }

with test_tabs

const long_miss = "F/C E/A A/E C/E D/B D/A C/D D/E E/D F/E E/F D/C C/D A/B"
const dogs_and_buttons = ".dog, .arrows button, .toolbar :is(p, button)"

fn on_a_phone(address: Str, width: Int, height: Int) -> BrowserTab {
  tab = open_tab(address)
  tab.resize(width, height)
  tab.set_frame_rate(10)
  tab
}

// Scrolls just far enough to see "Drop the hedge", and presses it.
fn drop_hedge(tab: BrowserTab, height: Int) {
  tab.scroll_by(css("main"), 0, -5000)
  button = tab.bounding_box("Drop the hedge")
  tab.scroll_by(css("main"), 0, (button.y + button.height - F64(height)).ceil())
  tab.click("Drop the hedge")
  if tab.is_visible("Drop it") { tab.click("Drop it") }
}

fn expect_a_miss_in_sight(tab: BrowserTab, calls: Int, height: Int) {
  expect tab.texts(css(".toolbar :is(p, button)"))
    == ["{calls} calls", "Not free yet. Keep calling!", "See why", "Undo", "Undo all"]
  expect is_in_sight(tab, dogs_and_buttons, height)
}

test "after a miss on a phone, the dogs and all that's under them are in sight" {
  set_time_limit(120s)
  (width, height) = each((390, 800), (375, 667))
  tab = on_a_phone("/", width, height)
  peek_at(tab, "ABD CDE ACF")
  make_calls(tab, "F/C A/D A/B C/E C/D")
  drop_hedge(tab, height)
  wait(10s)
  expect_a_miss_in_sight(tab, 5, height)
}

test "they're in sight after a long miss too" {
  set_time_limit(120s)
  (width, height, peeks) =
    each((390, 800, ""), (320, 568, ""), (412, 915, "ABD ABE CEF BCE ACE CDE"))
  tab = on_a_phone("/?walk=squirrel&tangle=3", width, height)
  peek_at(tab, peeks)
  make_calls(tab, long_miss)
  drop_hedge(tab, height)
  wait(10s)
  expect_a_miss_in_sight(tab, 14, height)
}

test "after a win on a phone, the prize is in sight" {
  set_time_limit(120s)
  tab = on_a_phone("/", 390, 800)
  peek_at(tab, "ABD CDE ACF")
  make_calls(tab, "F/C A/D A/B E/C D/C")
  drop_hedge(tab, 800)
  wait(10s)
  expect tab.texts(css(".prize :is(h2, button)")) == ["You earned 3 bones", "Next tangle"]
  expect is_in_sight(tab, ".prize", 800) and tab.is_focused("Next tangle")
}
