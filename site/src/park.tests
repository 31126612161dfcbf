// What a screen reader is told of the park.
import test_tabs { BrowserTab, css, open_tab, wait }
import ./player { make_calls }

with test_tabs

const at_home = "From left to right: Alfie, Biscuit, Coco, Dot, Enzo, Fig"

fn description(tab: BrowserTab) -> Text { tab.name_of(css(".park")) }

test "the park names the crossings that are left, from a miss's verdict until the win" {
  tab = open_tab("/")
  tab.set_frame_rate(10)
  make_calls(tab, "F/C A/D A/B C/E C/D")
  expect description(tab) == at_home
  tab.click("Drop the hedge")
  while not tab.is_visible("Still tangled!") {
    expect description(tab) == at_home
    wait(200ms)
  }

  expect description(tab)
    == "{at_home}. From the rail down: "
      + "Dot over Coco, then Enzo over Coco, then Coco over Enzo, then Coco over Dot"
  for _ in 0..2 { tab.click("Undo") }
  for _ in 0..2 {
    expect description(tab)
      == "From left to right: Alfie, Biscuit, Dot, Enzo, Coco, Fig. "
        + "From the rail down: Dot over Coco, then Enzo over Coco"
    tab.reload()
  }

  make_calls(tab, "E/C D/C")
  expect description(tab) == at_home
}
