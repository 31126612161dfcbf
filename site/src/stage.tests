import json
import test_tabs { BrowserTab, becomes_true, css, open_blank_tab }
import ./player { crossings_in, drop_hedge }
import ./rules/braid { Crossing, all_crossings }
import ./rules/diary { Diary }
import ./rules/notation { braid_of, retraced }
import ./rules/tangle { Puzzle }

with test_tabs

const first_stroll = Puzzle { walk: :stroll, number: 1 }

// Opens the first tangle with these calls already made.
fn after_calls(calls: [Crossing]) -> BrowserTab {
  var diary = Diary(), game = diary.resume(first_stroll)
  for crossing in calls { game.call(crossing) }
  diary.record(first_stroll, game)
  tab = open_blank_tab()
  tab.store(:local, "diary", json.encode(diary))
  tab.visit("/")
  tab
}

test "however far the player strayed, the verdict comes in ten seconds and all the slack is gone" {
  set_time_limit(120s)
  detour = List.filled_by(each(0, 10, 11, 26, 100), n => all_crossings[n * 3 % 10])
  (twist, verdict, left) = each(("", "Good dogs!", ""), ("1 1", "Still tangled!", "A/B B/A"))
  tab = after_calls(detour + retraced(first_stroll.tangle() + detour) + braid_of(twist))
  drop_hedge(tab)
  expect becomes_true(10s, () => tab.is_visible(verdict))
  expect crossings_in(tab, ".braid") == left
}
