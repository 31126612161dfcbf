// What a screen reader is told of the park.
import random
import test_tabs { BrowserTab, css, open_tab, wait }
import ./player { crossings_in, drop_hedge, make_calls, reveal_result }
import ./rules/braid { Dog }
import ./rules/tangle { Walk }
import ./samples { wrong_last_two_calls }

with test_tabs

const at_home = "From left to right: Alfie, Biscuit, Coco, Dot, Enzo, Fig"

fn description(tab: BrowserTab) -> Text { tab.name_of(css(".park")) }

test "the park names the crossings that are left, from a miss's verdict until the win" {
  tab = open_tab("/")
  tab.set_frame_rate(10)
  make_calls(tab, wrong_last_two_calls)
  expect description(tab) == at_home
  drop_hedge(tab)
  while not tab.is_visible("Still tangled!") {
    expect description(tab) == at_home
    wait(200ms)
  }

  expect description(tab)
    == "{at_home}. From the rail down: "
      + "Dot over Coco, then Enzo over Coco, then Coco over Enzo, then Coco over Dot"
  for _ in 0..2 { tab.click("Undo") }
  for _ in 0..2 {
    expect description(tab)
      == "From left to right: Alfie, Biscuit, Dot, Enzo, Coco, Fig. "
        + "From the rail down: Dot over Coco, then Enzo over Coco"
    tab.reload()
  }

  make_calls(tab, "E/C D/C")
  expect description(tab) == at_home
}

// The crossings that the description names, such as "A/B C/A".
fn crossings_named(tab: BrowserTab) -> Text {
  whole = description(tab)
  (_, some(story)) = whole.cut_text(". From the rail down: ") else {
    expect whole.size == at_home.size
    return ""
  }

  var short = story.replace(" over ", "/").replace(", then", "")
  for dog in Dog.all { short = short.replace(dog.title, dog.initial) }
  short
}

test "on any walk, it names no crossing before the verdict, and after it just those that it draws" {
  set_time_limit(120s)
  (walk, number) = (each(Walk.all), each(1, 2))
  tab = open_tab("/?walk={walk.name}&tangle={number}")
  tab.set_frame_rate(10)
  var rng = random.stream(number, Int(walk))
  for move in "call call undo call drop call undo undo call call".words() {
    match move {
      "call" => tab.click(css(".arrows > :nth-child({rng.between(2, 5)}) > :nth-child({number})"))
      "undo" => tab.click("Undo")
      else => drop_hedge(tab)
    }

    while tab.is_visible("Down comes the hedge…") {
      expect crossings_named(tab) == ""
      wait(500ms)
    }

    wait(2s)
    expect crossings_named(tab)
      == if tab.is_visible("Still tangled!") { crossings_in(tab, ".braid") } else { "" }
  }
}

test "it names none once the round is won, even while crossings have yet to slide free" {
  tab = open_tab("/")
  tab.set_frame_rate(10)
  make_calls(tab, "B/D A/B A/D B/D F/C E/C")
  reveal_result(tab)
  expect crossings_named(tab) != ""
  make_calls(tab, "D/C")
  expect tab.count(css(".braid .bridge")) > 0 and description(tab) == at_home
}
