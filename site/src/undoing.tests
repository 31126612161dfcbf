// Undoing after a miss. The first tangle is D/C E/C A/B A/D F/C, and its dogs sit as BDAEFC.
import test_tabs { BrowserTab, becomes_true, css, open_tab, wait }
import ./player { crossings_in, make_calls, peek_at, seating }

with test_tabs

fn drop_hedge(tab: BrowserTab) {
  tab.set_frame_rate(10)
  tab.click("Drop the hedge")
  if tab.is_visible("Drop it") { tab.click("Drop it") }
}

fn miss(tab: BrowserTab, calls: Str) {
  make_calls(tab, calls)
  drop_hedge(tab)
  wait(10s)
  expect tab.is_visible("Still tangled!")
}

// The count of calls, and where the dogs sit once they've settled.
fn standing(tab: BrowserTab) -> (Text, Text) {
  wait(3s)
  (tab.texts(css(".call-count"))[0], seating(tab))
}

test "nothing is undone until the hedge is down and the verdict is in" {
  tab = open_tab("/")
  make_calls(tab, "F/C A/D")
  drop_hedge(tab)
  while tab.is_visible("Down comes the hedge…") {
    expect not tab.is_visible("Undo") and not tab.is_visible("Undo all")
    tab.press("ctrl+z")
    wait(200ms)
  }

  expect tab.is_visible("Still tangled!") and tab.is_visible("2 calls")
  tab.press("ctrl+z")
  expect standing(tab) == ("1 call", "BDAECF")
}

test "an undo that untangles a miss wins one bone, which isn't blamed on sniffs" {
  tab = open_tab("/")
  tab.click("Sniff")
  miss(tab, "F/C A/D A/B E/C D/C E/F")
  for _ in 0..2 { tab.press("ctrl+z") }
  for _ in 0..2 {
    expect standing(tab) == ("5 calls", "ABCDEF") and crossings_in(tab, ".braid") == ""
    expect tab.is_visible("Good dogs!") and tab.texts(css(".hoard")) == ["1 bone"]
    expect tab.texts(css(".prize li"))[1] == "Missed: …sight unseen…"
    expect tab.texts(css(".sniffs")) == ["1 sniff"]
    tab.reload()
  }
}

test "the lesson still goes by the calls at the drop once they've been undone" {
  tab = open_tab("/")
  peek_at(tab, "ABD CDE")
  miss(tab, "F/C A/D A/B C/E C/D")
  for _ in 0..5 { tab.press("ctrl+z") }
  make_calls(tab, "B/D")
  for _ in 0..2 {
    expect standing(tab) == ("1 call", "DBAEFC")
    expect tab.texts(css(".lesson p")) == ["Your view of Coco, Dot and Enzo wasn't straight"]
    expect tab.texts(css(".lesson figcaption")) == ["At the drop: 0 undone, 2 added"]
    tab.reload()
  }
}

test "however calls and undos interrupt each other, the park ends up as a reload draws it" {
  set_time_limit(120s)
  (tab, pause) = (open_tab("/"), each(0ms, 200ms, 700ms))
  miss(tab, "F/C A/D A/B")
  for move in "E/C undo undo B/A undo undo F/C undo A/D".words() {
    if move == "undo" { tab.press("ctrl+z") } else { make_calls(tab, move) }
    wait(pause)
  }

  for _ in 0..2 {
    expect standing(tab) == ("2 calls", "BADECF") and crossings_in(tab, ".braid") == "A/B D/C E/C"
    tab.reload()
  }
}
