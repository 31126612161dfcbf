// Undoing after a miss. The first tangle is D/C E/C A/B A/D F/C, and its dogs sit as BDAEFC.
import test_tabs { css, open_tab, wait }
import ./player { crossings_in, drop_hedge, make_calls, miss, peek_at, standing, tally_in }
import ./samples { winning_calls, wrong_last_two_calls }

with test_tabs

test "Undo takes back a call that was made in the open, until the round is won" {
  tab = open_tab("/")
  peek_at(tab, "ABD")
  miss(tab, "")
  expect tab.is_disabled("Undo") and tab.is_disabled("Undo all")
  make_calls(tab, "F/C A/D B/A")
  expect tab.texts(css(".caption")) == ["1 undone, 1 added"]
  tab.click("Undo")
  expect standing(tab) == ("2 calls", "BADECF") and tab.texts(css(".caption")) == ["1 of 2 undone"]
  make_calls(tab, "A/B E/C D/C")

  // The park is still pulling the last crossings out.
  expect tab.is_disabled("Undo") and tab.is_disabled("Undo all")
  for _ in 0..2 {
    tab.press("ctrl+z")
    expect standing(tab) == ("5 calls", "ABCDEF") and tab.is_visible("Good dogs!")
    expect not tab.is_visible("Undo") and not tab.is_visible("Undo all")
  }
}

test "Undo takes back calls from before the drop, and the crossings that they lifted come back" {
  tab = open_tab("/")
  peek_at(tab, "ABD CDE")
  miss(tab, wrong_last_two_calls)
  expect crossings_in(tab, ".braid") == "D/C E/C C/E C/D"
  expect tab.texts(css(".caption"))[0] == "0 undone, 2 added"
  for _ in 0..2 { tab.click("Undo") }
  expect standing(tab) == ("3 calls", "ABDECF") and crossings_in(tab, ".braid") == "D/C E/C"
  expect tab.texts(css(".caption"))[0] == "2 crossings"
  tab.press("ctrl+z")
  for _ in 0..2 {
    expect standing(tab) == ("2 calls", "BADECF") and crossings_in(tab, ".braid") == "A/B D/C E/C"
    expect tab.count(css(".hedge.fallen")) == 1
    tab.reload()
  }
}

test "Undo all asks, goes back to the deal, and gives back no hedge, peek or sniff" {
  tab = open_tab("/?walk=walkies&tangle=4")
  peek_at(tab, "DEF ABF")
  tab.click("Sniff")
  miss(tab, "F/A F/C B/A D/E F/D E/F")
  before = tab.screen()
  tab.click("Undo all")
  expect tab.is_visible("Undo all 6 calls?")
  tab.click("Keep them")
  expect tab.screen() == before
  for button in ["Undo all", "Undo them"] { tab.click(button) }
  for _ in 0..2 {
    for key in ["s", "a", "b", "c", "p"] { tab.press(key) }
    expect standing(tab) == ("0 calls", "BFACED") and tab.count(css(".braid .bridge")) == 8
    expect crossings_in(tab, ".braid") == crossings_in(tab, ".verdict > figure")
    expect tally_in(tab) == "2 peeks, 1 sniff" and tab.count(css(".hedge.fallen")) == 1
    expect not tab.is_visible("Sniff") and not tab.is_visible("Peek")
    expect tab.is_disabled("Undo") and tab.is_disabled("Undo all")
    tab.reload()
  }
}

test "Undo all doesn't ask about three calls in the open either" {
  tab = open_tab("/")
  miss(tab, "F/C A/D")
  make_calls(tab, "B/A")
  tab.click("Undo all")
  expect standing(tab) == ("0 calls", "BDAEFC") and tab.count(css("dialog")) == 0
}

test "Undo all goes past calls that would have won, and a reload doesn't stop at them" {
  tab = open_tab("/")
  miss(tab, "{winning_calls} E/F")
  for button in ["Undo all", "Undo them"] { tab.click(button) }
  for _ in 0..2 {
    expect standing(tab) == ("0 calls", "BDAEFC") and tab.is_visible("Still tangled!")
    tab.reload()
  }
}

test "two tabs take turns undoing one miss" {
  tabs = [open_tab("/"), open_tab("/")]
  miss(tabs[0], "F/C A/D B/A")
  tabs[0].click("Undo")
  for tab in tabs { expect standing(tab) == ("2 calls", "BADECF") }
  tabs[1].click("Undo")
  for tab in tabs { expect standing(tab) == ("1 call", "BDAECF") }
}

test "nothing is undone until the hedge is down and the verdict is in" {
  tab = open_tab("/")
  make_calls(tab, "F/C A/D")
  drop_hedge(tab)
  while tab.is_visible("Down comes the hedge…") {
    expect not tab.is_visible("Undo") and not tab.is_visible("Undo all")
    tab.press("ctrl+z")
    wait(200ms)
  }

  expect tab.is_visible("Still tangled!") and tab.is_visible("2 calls")
  tab.press("ctrl+z")
  expect standing(tab) == ("1 call", "BDAECF")
}

test "coming back to a round skips the rest of its fall, and Undo works at once" {
  tab = open_tab("/")
  make_calls(tab, "F/C A/D")
  drop_hedge(tab)
  tab.press("ctrl+z")
  expect tab.is_visible("Down comes the hedge…") and tab.is_visible("2 calls")
  for button in ["Tangle after", "Tangle before"] { tab.click(button) }
  expect tab.is_visible("Still tangled!")
  tab.press("ctrl+z")
  expect standing(tab) == ("1 call", "BDAECF")
}

test "an undo that untangles a miss wins one bone, which isn't blamed on sniffs" {
  tab = open_tab("/")
  tab.click("Sniff")
  miss(tab, "{winning_calls} E/F")
  for _ in 0..2 { tab.press("ctrl+z") }
  for _ in 0..2 {
    expect standing(tab) == ("5 calls", "ABCDEF") and crossings_in(tab, ".braid") == ""
    expect tab.is_visible("Good dogs!") and tab.texts(css(".hoard")) == ["1 bone"]
    expect tab.texts(css(".prize li"))[1] == "Missed: …sight unseen…"
    expect tab.texts(css(".sniffs")) == ["1 sniff"]
    tab.reload()
  }
}

test "the lesson still goes by the calls at the drop once they've been undone" {
  tab = open_tab("/")
  peek_at(tab, "ABD CDE")
  miss(tab, wrong_last_two_calls)
  for _ in 0..5 { tab.press("ctrl+z") }
  make_calls(tab, "B/D")
  for _ in 0..2 {
    expect standing(tab) == ("1 call", "DBAEFC")
    expect tab.texts(css(".lesson p")) == ["Your view of Coco, Dot and Enzo wasn't straight"]
    expect tab.texts(css(".lesson figcaption")) == ["At the drop: 0 undone, 2 added"]
    tab.reload()
  }
}

test "however calls and undos interrupt each other, the park ends up as a reload draws it" {
  set_time_limit(120s)
  (tab, pause) = (open_tab("/"), each(0ms, 200ms, 700ms))
  miss(tab, "F/C A/D A/B")
  for move in "E/C undo undo B/A undo undo F/C undo A/D".words() {
    if move == "undo" { tab.press("ctrl+z") } else { make_calls(tab, move) }
    wait(pause)
  }

  for _ in 0..2 {
    expect standing(tab) == ("2 calls", "BADECF") and crossings_in(tab, ".braid") == "A/B D/C E/C"
    tab.reload()
  }
}
