// The first tangle is D/C E/C A/B A/D F/C, which leaves the dogs sitting as BDAEFC.
import test_tabs { css, open_tab }
import ./player { crossings_in, make_calls, peek_at, pick }

with test_tabs

test "a peek draws the crossings of the three leashes that were picked" {
  (trio, crossings) = each(("ECD", "D/C E/C"), ("ABD", "A/B A/D"), ("ACF", "F/C"), ("BEF", ""))
  tab = open_tab("/")
  peek_at(tab, trio)
  expect tab.count(css(".view .leash")) == 3
  expect crossings_in(tab, ".view") == crossings
}

test "views are listed newest first, and say in words what they draw" {
  tab = open_tab("/")
  peek_at(tab, "BEF ACD")
  expect tab.texts(css(".caption")) == ["2 crossings", "0 crossings"]
  expect tab.attribute(css(".view:first-child svg"), "aria-label")
    == "Alfie, Coco, Dot, from the rail down: Dot over Coco, then Alfie over Dot"
}

test "a view draws the hidden tangle, whatever has been called since" {
  tab = open_tab("/")
  make_calls(tab, "D/A")
  peek_at(tab, "ABD")
  expect crossings_in(tab, ".view") == "A/B A/D"
}

test "a peek takes three dogs, and a fourth replaces the first" {
  tab = open_tab("/")
  pick(tab, "ABCB")
  expect tab.is_disabled("Pick 1")
  pick(tab, "ED")
  expect tab.texts(css(".pick[aria-pressed=true]")) == ["Coco", "Dot", "Enzo"]
  tab.click("Peek")
  expect tab.is_disabled("Pick 3") and tab.is_visible("1 peek")
}

test "picking the same three again points to their view, and costs nothing" {
  tab = open_tab("/")
  peek_at(tab, "ABD CDE")
  pick(tab, "DBA")
  expect tab.is_disabled("Seen") and tab.is_visible("2 peeks")
  expect crossings_in(tab, ".view.picked") == "A/B A/D"
}

test "par turns to a warning only once it's passed" {
  tab = open_tab("/")
  peek_at(tab, "ABC ABD ABE ABF")
  expect tab.count(css(".par.warning")) == 0
  peek_at(tab, "DEF")
  expect tab.texts(css(".par.warning")) == ["Par 4"]
}
