// The first tangle leaves the dogs sitting as BDAEFC.
import test_tabs { BrowserTab, css, open_blank_tab, open_tab, wait }
import ./player { crossings_in, make_calls, reveal_result, seating }
import ./samples { winning_calls }

with test_tabs

// Takes hold of a dog, and moves the pointer this many lanes to the right.
fn pull(tab: BrowserTab, dog: Str, distance: F64) {
  handle = css(".handle[data-dog={dog}]")
  width = tab.bounding_box(handle).width
  tab.point_at(handle, width / 2.0, 40.0)
  tab.pointer_down()
  for part in [0.5, 1.0] { tab.point_at(handle, width * (0.5 + distance * part), 40.0) }
}

test "dragging a dog far enough sends it over its neighbor, and doesn't pick it" {
  (distance, crossings) = each((0.7, "A/E"), (-0.7, "A/D"), (2.5, "A/E"), (0.25, ""))
  tab = open_tab("/")
  pull(tab, "alfie", distance)
  tab.pointer_up()
  wait(1s)
  expect crossings_in(tab, ".braid") == crossings and tab.is_visible("Pick 3")
}

test "the dog on the end has nobody to jump on the outside" {
  tab = open_tab("/")
  pull(tab, "coco", 0.8)
  tab.pointer_up()
  wait(1s)
  expect seating(tab) == "BDAEFC" and tab.is_visible("0 calls")
}

test "the dog follows the pointer, and Escape puts it back" {
  tab = open_tab("/")
  pull(tab, "alfie", 0.8)
  expect seating(tab) == "BDEAFC"
  tab.press("escape")
  tab.pointer_up()
  wait(1s)
  expect seating(tab) == "BDAEFC" and tab.is_visible("0 calls")
}

test "a call from the keyboard ends a drag" {
  tab = open_tab("/")
  pull(tab, "alfie", 0.8)
  tab.press_in("Call Dot over Alfie", "enter")
  tab.pointer_up()
  wait(1s)
  expect crossings_in(tab, ".braid") == "D/A"
}

test "dogs can be dragged in the open too" {
  tab = open_tab("/")
  make_calls(tab, "{winning_calls} E/F")
  reveal_result(tab)
  pull(tab, "enzo", -0.8)
  tab.pointer_up()
  wait(3s)
  expect tab.is_visible("You earned 1 bone")
}

test "a finger picks a dog with a tap, and calls one with a swipe" {
  tab = open_blank_tab()
  tab.add_touch_screen()
  tab.visit("/")
  dot = css(".handle[data-dog=dot]")
  tab.finger_down(dot, 20.0, 40.0)
  for x in [50.0, 90.0] { tab.finger_move(dot, x, 40.0) }
  tab.finger_up()
  wait(1s)
  expect crossings_in(tab, ".braid") == "D/A"
  tab.tap(dot)
  expect tab.texts(css(".pick[aria-pressed=true]")) == ["Dot"]
}
