// The first tangle is D/C E/C A/B A/D F/C, which leaves the dogs sitting as BDAEFC.
import test_tabs { css, open_tab }
import ./player { crossings_in, make_calls, order_of, peek_at, pick }

with test_tabs

test "a peek draws the crossings of the three leashes that were picked" {
  (trio, crossings) = each(("ECD", "D/C E/C"), ("ABD", "A/B A/D"), ("ACF", "F/C"), ("BEF", ""))
  tab = open_tab("/")
  peek_at(tab, trio)
  expect tab.count(css(".view .leash")) == 3
  expect crossings_in(tab, ".view") == crossings
}

test "a view's tags are in the rail's order, and its faces in the order that they left the hedge" {
  tab = open_tab("/")
  peek_at(tab, "DCA")
  expect order_of(tab, ".park .tag") == "ABCDEF"
  expect order_of(tab, ".view .tag") == "ACD" and order_of(tab, ".view .pup") == "DAC"
}

test "views are listed newest first, and say in words what they draw" {
  tab = open_tab("/")
  peek_at(tab, "BEF ACD")
  expect tab.texts(css(".caption")) == ["2 crossings", "Hangs straight"]
  expect tab.attribute(css(".view:first-child svg"), "aria-label")
    == "Alfie, Coco, Dot, from the rail down: Dot over Coco, then Alfie over Dot"
}

test "a view draws the hidden tangle, whatever has been called since" {
  tab = open_tab("/")
  make_calls(tab, "D/A")
  peek_at(tab, "ABD")
  expect crossings_in(tab, ".view") == "A/B A/D"
}

test "a peek takes three dogs, and a fourth replaces the first" {
  tab = open_tab("/")
  pick(tab, "ABCB")
  expect tab.is_disabled("Pick 1")
  pick(tab, "ED")
  expect tab.texts(css(".pick[aria-pressed=true]")) == ["Coco", "Dot", "Enzo"]
  tab.click("Peek")
  expect tab.is_disabled("Pick 3") and tab.is_visible("1 peek")
}

test "picking the same three again points to their view, and costs nothing" {
  tab = open_tab("/")
  peek_at(tab, "ABD CDE")
  pick(tab, "DBA")
  expect tab.is_disabled("Seen") and tab.is_visible("2 peeks")
  expect crossings_in(tab, ".view.picked") == "A/B A/D"
}

test "par turns to a warning only once it's passed" {
  tab = open_tab("/")
  peek_at(tab, "ABC ABD ABE ABF")
  expect tab.count(css(".par.warning")) == 0
  peek_at(tab, "DEF")
  expect tab.texts(css(".par.warning")) == ["Par 4"]
}

test "a crossing that shows in two views is only counted once" {
  tab = open_tab("/")
  peek_at(tab, "ABD ACD")
  expect tab.is_visible("3 of 5 crossings found")
}

test "calls tick a view's crossings off from the dogs' end, and a wrong one is owned up to" {
  tab = open_tab("/")
  peek_at(tab, "ABD")
  make_calls(tab, "A/D")
  expect tab.texts(css(".caption")) == ["1 of 2 undone"]

  // The two crossings are at heights 74 and 150.
  expect tab.attribute(css(".view .tick"), "transform") == "translate(179.0 150.0)"
  make_calls(tab, "B/A")
  expect tab.texts(css(".caption")) == ["1 undone, 1 added"]
  tab.click("Undo")
  make_calls(tab, "A/B")
  expect tab.texts(css(".caption")) == ["Hangs straight"] and tab.count(css(".view .tick")) == 2
}

test "the ticks can be turned off, and stay off" {
  tab = open_tab("/")
  peek_at(tab, "ABD")
  make_calls(tab, "A/D")
  tab.click("Tick off my calls")
  tab.reload()
  expect tab.texts(css(".caption")) == ["2 crossings"] and tab.count(css(".tick")) == 0
}

test "a busy view grows taller, and still draws every crossing" {
  tab = open_tab("/?walk=squirrel&tangle=2")
  peek_at(tab, "CDE")
  expect crossings_in(tab, ".view") == "E/D E/C C/E D/E D/C"
  expect tab.attribute(css(".view svg"), "viewBox") == "0 0 200 244"
}
