import test_tabs { becomes_true }
import ./planting { open_after }
import ./player { crossings_in, drop_hedge }
import ./rules/braid { all_crossings }
import ./rules/notation { braid_of, retraced }
import ./rules/tangle { Puzzle }

with test_tabs

const first_stroll = Puzzle { walk: :stroll, number: 1 }

test "however far the player strayed, the verdict comes in ten seconds and all the slack is gone" {
  set_time_limit(120s)
  detour = List.filled_by(each(0, 10, 11, 26, 100), n => all_crossings[n * 3 % 10])
  (twist, verdict, left) = each(("", "Good dogs!", ""), ("1 1", "Still tangled!", "A/B B/A"))
  calls = detour + retraced(first_stroll.tangle() + detour) + braid_of(twist)
  tab = open_after(first_stroll, game => for crossing in calls { game.call(crossing) })
  drop_hedge(tab)
  expect becomes_true(10s, () => tab.is_visible(verdict))
  expect crossings_in(tab, ".braid") == left
}
