// What a move may do to the diary. Each tab has a browser of its own here, so that a test decides
// when one hears of the other's saves.
import test_tabs { BrowserTab, css, open_tab, wait }
import ./planting { diary_of, old_area, plant, sleep_through, todays_area }
import ./player { make_calls, miss, peek_at, picked_in, reveal_result, seating, standing }
import ./samples { winning_calls, wrong_last_call }

with test_tabs

type Move = peek | sniff | call | undo | undo_all | drop_hedge

fn make(tab: BrowserTab, move: Move, trio: Str) {
  match move {
    :peek => peek_at(tab, trio)
    :sniff => tab.click("Sniff")
    :call => tab.click(css(".arrows > :first-child button"))
    :undo => tab.click("Undo")
    :undo_all => for button in ["Undo all", "Undo them"] { tab.click(button) }
    :drop_hedge => tab.click("Drop the hedge")
  }

  wait(15s)
}

fn without_times(text: Text?) -> Text {
  parts = (text else panic("a diary has been saved")).split_text(`"played_at":"`).list()
  parts[0] + parts[1..].map(part => part.cut('"').1 else "").join("")
}

fn round_in(tab: BrowserTab) -> List<Text> {
  tab.texts(css(".notes h2, .caption, .call-count, .advice")) + [seating(tab)]
}

// Two tabs that both show the first tangle, with these calls made.
fn twin_tabs(calls: Str) -> (BrowserTab, BrowserTab) {
  (player, sleeper) = (open_tab("/", browser: "other"), open_tab("/"))
  for tab in [player, sleeper] { tab.set_frame_rate(2) }
  make_calls(player, calls)
  plant(sleeper, diary_of(player))
  sleeper.visit("/")
  (player, sleeper)
}

test "a tab that's behind on a round catches up at its next move, and saves nothing over it" {
  set_time_limit(120s)
  (player, sleeper) = twin_tabs(each(winning_calls, wrong_last_call))
  (missed, late) = (each(Move.all), each(Move.all))
  make(player, missed, "ABC")
  sleep_through(sleeper, player)
  make(sleeper, late, "DEF")
  expect diary_of(sleeper) == diary_of(player)
  expect round_in(sleeper) == round_in(player) and picked_in(sleeper) == picked_in(player)
}

test "a tab that's only behind on another round plays on, and both rounds are kept" {
  (player, sleeper) = twin_tabs(winning_calls)
  player.click("Tangle after")
  peek_at(player, "ABC")
  sleep_through(sleeper, player)
  move = each(Move.all)
  make(sleeper, move, "DEF")
  player.click("Tangle before")
  make(player, move, "DEF")
  expect without_times(diary_of(sleeper)) == without_times(diary_of(player))
  expect round_in(sleeper) == round_in(player)
}

test "a tab that missed a win doesn't erase it" {
  (winner, sleeper) = (open_tab("/", browser: "other"), open_tab("/"))
  make_calls(winner, winning_calls)
  reveal_result(winner)
  sleep_through(sleeper, winner, area: each(todays_area, old_area))
  make_calls(sleeper, "F/C")
  sleeper.reload()
  expect sleeper.texts(css(".hoard")) == ["3 bones"] and sleeper.is_visible("Good dogs!")
}

test "a tab that missed an undo catches up, and undoes nothing more" {
  (player, sleeper) = (open_tab("/", browser: "other"), open_tab("/"))
  for tab in [player, sleeper] { miss(tab, "F/C A/D B/A") }
  player.click("Undo")
  sleep_through(sleeper, player)
  sleeper.click(each("Undo", "Undo all"))
  expect standing(sleeper) == ("2 calls", "BADECF")
  expect diary_of(sleeper) == diary_of(player)
}

type Reached = untouched | peeked | snagged | won

test "keys change the diary exactly when they change the round" {
  tab = open_tab("/")
  reached = each(Reached.all)
  if reached != :untouched { peek_at(tab, "ABC") }
  if reached is :snagged | :won {
    make_calls(tab, if reached == :won { winning_calls } else { wrong_last_call })
    reveal_result(tab)
  }

  // Another round is the latest, so saving this one again would show.
  tab.click("Tangle after")
  peek_at(tab, "ABC")
  tab.click("Tangle before")
  (shown, stored) = (round_in(tab), diary_of(tab))
  for pressed in each("ctrl+z", "p", "s", "a b p", "a b c p", "d e f p", "? escape").words() {
    tab.press(pressed)
  }

  expect (diary_of(tab) == stored) == (round_in(tab) == shown)
}

// A killed browser is only sure to keep today's area, which it puts back once a page is open.
fn after_a_crash(killed: BrowserTab, address: Str) -> BrowserTab {
  wait(2s)
  tab = open_tab(address, browser: "reopened")
  for name in killed.stored_keys(todays_area) {
    tab.store(todays_area, name, killed.stored(todays_area, name))
  }

  tab
}

test "whatever the last move was, a crash doesn't take it, and a new visit opens its round" {
  set_time_limit(120s)
  player = open_tab("/?walk=walkies&tangle=4")
  player.set_frame_rate(2)
  make_calls(player, "F/A F/C B/A D/E F/D E/F E/F E/F")
  make(player, each(Move.all), "ABC")
  tab = after_a_crash(player, each("/", "/?walk=walkies&tangle=4"))
  expect tab.address() == player.address() and round_in(tab) == round_in(player)
}

test "what comes back after a crash doesn't take the player from a tangle that they chose" {
  player = open_tab("/?walk=walkies&tangle=4")
  peek_at(player, "ABC")
  tab = after_a_crash(player, "/?walk=stroll&tangle=9")
  expect tab.is_visible("No. 9")
  tab.click("Walkies")
  expect tab.is_visible("No. 4") and tab.is_visible("1 peek")
}

test "nor from a round that they've played in or stepped to since the page opened" {
  player = open_tab("/?walk=walkies&tangle=4")
  peek_at(player, "ABC")
  wait(2s)
  tab = open_tab("/", browser: "reopened")
  if each(false, true) {
    make_calls(tab, "F/C")
    tab.click("Undo")
  } else {
    for button in ["Tangle after", "Tangle before"] { tab.click(button) }
  }

  plant(tab, diary_of(player))
  expect tab.address() == "/?walk=stroll&tangle=1"
  tab.click("Walkies")
  expect tab.is_visible("No. 4") and tab.is_visible("1 peek")
}
