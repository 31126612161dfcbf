// Looks into a tab's storage, and plants diaries there. The areas and the key are written out, and
// not taken from saving.stet, since players' browsers have them and they mustn't change.
import json
import test_tabs { BrowserTab, TabStorageArea, open_tab }
import ./rules/diary { Diary }
import ./rules/game { Game }
import ./rules/tangle { Puzzle }

const key = "diary"

pub const todays_area = TabStorageArea.unsent

// Versions from before saves outlasted a crash kept the diary here.
pub const old_area = TabStorageArea.local

pub fn diary_of(tab: BrowserTab) -> Text? { tab.stored(todays_area, key) }

// The text that was kept because it couldn't be read.
pub fn set_aside_in(tab: BrowserTab) -> Text? { tab.stored(todays_area, "{key}.unread") }

// The tab hears of this as it would of another tab's save.
pub fn plant(tab: BrowserTab, diary: Str?, area: TabStorageArea = todays_area) {
  tab.store(area, key, diary)
}

// Gives the sleeper the diary of a player in another browser, as a save that it didn't hear of.
pub fn sleep_through(sleeper: BrowserTab, player: BrowserTab, area: TabStorageArea = todays_area) {
  sleeper.store(area, key, diary_of(player), is_heard: false)
}

// Opens a round with some moves already made, which is quicker than pressing their buttons.
pub fn open_after(puzzle: Puzzle, moves: fn(edit Game)) -> BrowserTab {
  var diary = Diary(), game = diary.resume(puzzle)
  moves(edit game)
  diary.record(puzzle, game)
  tab = open_tab("/")
  plant(tab, json.encode(diary))
  tab.visit("/")
  tab
}
