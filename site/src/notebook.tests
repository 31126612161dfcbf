// The first tangle is D/C E/C A/B A/D F/C, which leaves the dogs sitting as BDAEFC.
import test_tabs { BrowserTab, css, open_tab }
import ./player {
  crossings_in, drop_hedge, make_calls, order_of, peek_at, pick, picked_in, reveal_result,
}
import ./samples {
  eighth_squirrel, lookalike_calls, lookalike_peeks, sliding_calls, third_squirrel,
  third_squirrel_win,
}

with test_tabs

test "a peek draws the crossings of the three leashes that were picked" {
  (trio, crossings) = each(("ECD", "D/C E/C"), ("ABD", "A/B A/D"), ("ACF", "F/C"), ("BEF", ""))
  tab = open_tab("/")
  peek_at(tab, trio)
  expect tab.count(css(".view .leash")) == 3
  expect crossings_in(tab, ".view") == crossings
}

test "a view's tags are in the rail's order, and its faces in the order that they left the hedge" {
  tab = open_tab("/")
  peek_at(tab, "DCA")
  expect order_of(tab, ".park .tag") == "ABCDEF"
  expect order_of(tab, ".view .tag") == "ACD" and order_of(tab, ".view .pup") == "DAC"
}

test "views are listed newest first, and say in words what they draw" {
  tab = open_tab("/")
  peek_at(tab, "BEF ACD")
  expect tab.texts(css(".caption")) == ["2 crossings", "Hangs straight"]
  expect tab.attribute(css(".view:first-child svg"), "aria-label")
    == "Alfie, Coco, Dot, from the rail down: Dot over Coco, then Alfie over Dot"
}

test "a view draws the hidden tangle, whatever has been called since" {
  tab = open_tab("/")
  make_calls(tab, "D/A")
  peek_at(tab, "ABD")
  expect crossings_in(tab, ".view") == "A/B A/D"
}

test "a peek takes three dogs, and a fourth replaces the first" {
  tab = open_tab("/")
  pick(tab, "ABCB")
  expect tab.is_disabled("Pick 1")
  pick(tab, "ED")
  expect tab.texts(css(".pick[aria-pressed=true]")) == ["Coco", "Dot", "Enzo"]
  tab.click("Peek")
  expect tab.is_disabled("Pick 3") and tab.is_visible("1 peek")
}

test "picking the same three again points to their view, and costs nothing" {
  tab = open_tab("/")
  peek_at(tab, "ABD CDE")
  pick(tab, "DBA")
  expect tab.is_disabled("Seen") and tab.is_visible("2 peeks")
  expect crossings_in(tab, ".view.picked") == "A/B A/D"
}

test "the picks are cleared by the key for a view that's been seen, the drop or another tab's move" {
  (tab, other) = (open_tab("/"), open_tab("/"))
  peek_at(tab, "ABD")
  pick(tab, "ABD")
  expect tab.count(css(".view.picked")) == 1
  match each("key", "drop", "other tab") {
    "key" => tab.press("p")
    "drop" => drop_hedge(tab)
    else => make_calls(other, "F/C")
  }

  expect tab.count(css(".view.picked")) == 0 and picked_in(tab) == ""
}

test "par turns to a warning only once it's passed" {
  tab = open_tab("/")
  peek_at(tab, "ABC ABD ABE ABF")
  expect tab.count(css(".par.warning")) == 0
  peek_at(tab, "DEF")
  expect tab.texts(css(".par.warning")) == ["Par 4"]
}

test "a crossing that shows in two views is only counted once" {
  tab = open_tab("/")
  peek_at(tab, "ABD ACD")
  expect tab.is_visible("3 of 5 crossings found")
}

test "calls tick a view's crossings off from the dogs' end, and a wrong one is owned up to" {
  tab = open_tab("/")
  peek_at(tab, "ABD")
  make_calls(tab, "A/D")
  expect tab.texts(css(".caption")) == ["1 of 2 undone"]

  // The two crossings are at heights 74 and 150.
  expect tab.attribute(css(".view .tick"), "transform") == "translate(179.0 150.0)"
  make_calls(tab, "B/A")
  expect tab.texts(css(".caption")) == ["1 undone, 1 added"]
  tab.click("Undo")
  make_calls(tab, "A/B")
  expect tab.texts(css(".caption")) == ["Hangs straight"] and tab.count(css(".view .tick")) == 2
}

test "the ticks can be turned off, and stay off" {
  tab = open_tab("/")
  peek_at(tab, "ABD")
  make_calls(tab, "A/D")
  tab.click("Tick off my calls")
  tab.reload()
  expect tab.texts(css(".caption")) == ["2 crossings"] and tab.count(css(".tick")) == 0
}

test "a busy view grows taller, and still draws every crossing" {
  tab = open_tab("/?walk=squirrel&tangle=2")
  peek_at(tab, "CDE")
  expect crossings_in(tab, ".view") == "E/D E/C C/E D/E D/C"
  expect tab.attribute(css(".view svg"), "viewBox") == "0 0 200 244"
}

const only_one = "Only one braid fits your peeks"
const more_than_one = "More than one braid fits your peeks"

// What the notebook announces to a screen reader.
fn findings(tab: BrowserTab) -> List<Text> { tab.texts(css(".notebook [role=status]")) }

test "a full count warns when another braid fits, whatever else the player does" {
  tab = open_tab(third_squirrel)
  peek_at(tab, lookalike_peeks)
  expect tab.is_visible("14 of 14 crossings found") and tab.is_visible(more_than_one)
  warning: List<Text> = ["14 of 14 crossings found", more_than_one]
  for call in lookalike_calls.words() {
    make_calls(tab, call)
    expect findings(tab) == warning
  }

  expect tab.count(css(".caption", text: "Hangs straight")) == 6
  tab.reload()
  expect findings(tab) == warning
  tab.click("Tick off my calls")
  expect findings(tab) == warning
  reveal_result(tab)
  expect tab.is_visible("Still tangled!") and findings(tab) == warning
}

test "neither line shows until the count is full" {
  tab = open_tab(third_squirrel)
  peek_at(tab, "ABD ABE CEF BCE ACE")
  expect findings(tab) == ["9 of 14 crossings found", ""]
}

test "once a peek rules the lookalike out, undoing the braid that's left wins" {
  tab = open_tab(third_squirrel)
  peek_at(tab, lookalike_peeks)
  make_calls(tab, lookalike_calls)
  peek_at(tab, "ABC")
  expect findings(tab) == ["14 of 14 crossings found", more_than_one]
  peek_at(tab, "DEF")
  expect findings(tab) == ["14 of 14 crossings found", only_one]
  expect tab.texts(css(".view:first-child .caption")) == ["0 undone, 4 added"]
  tab.click("Undo all")
  expect tab.is_visible("Undo all 14 calls?")
  tab.click("Undo them")
  make_calls(tab, third_squirrel_win)
  expect tab.count(css(".caption", text: "Hangs straight")) == 8
  reveal_result(tab)
  expect tab.is_visible("You earned 3 bones")
}

const all_but_def = "ABC ABD ABE ABF ACD ACE ACF ADE ADF AEF BCD BCE BCF BDE BDF BEF CDE CDF CEF"

test "nineteen views can leave two braids" {
  tab = open_tab(third_squirrel)
  peek_at(tab, all_but_def)
  expect findings(tab) == ["14 of 14 crossings found", more_than_one]
}

test "the two lines look different, and each round has its own" {
  tab = open_tab("/?walk=walkies&tangle=6")
  peek_at(tab, "CEF ABD CDE BCE")
  expect findings(tab) == ["8 of 8 crossings found", more_than_one]
  expect tab.texts(css(".fit.warning")) == [more_than_one]
  peek_at(tab, "BCD")
  expect tab.texts(css(".fit.success")) == [only_one] and tab.count(css(".fit.warning")) == 0
  tab.click("Tangle after")
  expect findings(tab) == ["0 of 8 crossings found", ""]
}

test "a braid that can be drawn in two ways is still one braid" {
  tab = open_tab("/?walk=walkies&tangle=1")
  peek_at(tab, "ABC ACF BCF DEF")
  expect findings(tab) == ["8 of 8 crossings found", only_one]
}

test "views that only come free by sliding don't say that they hang straight" {
  set_time_limit(120s)
  tab = open_tab(eighth_squirrel)
  peek_at(tab, "{all_but_def} DEF")
  make_calls(tab, sliding_calls)
  expect findings(tab) == ["14 of 14 crossings found", only_one]

  // The newest view comes first, so ACE is the fifteenth and ABE the eighteenth.
  expect tab.texts(css(".caption")) == List<Text>.filled_by(20, at => if at is 14 | 17 {
    "Slides straight"
  } else {
    "Hangs straight"
  })

  reveal_result(tab)
  expect tab.is_visible("Still tangled!")
}

test "winning calls can leave a view that slides straight" {
  tab = open_tab("/?walk=walkies&tangle=1")
  peek_at(tab, "ABC ACF BCF DEF ABF")
  make_calls(tab, "B/A F/A F/B D/E D/F C/A E/F C/B")
  expect tab.texts(css(".view:first-child.sliding:not(.straight, .worse) .caption"))
    == ["Slides straight"]
  expect tab.count(css(".straight .caption", text: "Hangs straight")) == 4

  // Like the other ticks and captions, this goes with the switch.
  tab.click("Tick off my calls")
  expect tab.count(css(".sliding")) == 0 and not tab.is_visible("Slides straight")
  reveal_result(tab)
  expect tab.is_visible("You earned 3 bones")
}
