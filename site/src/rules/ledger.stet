// What one tab knows of the rounds: those that it last read from storage, and its own unsaved ones.
import ./diary { Diary }
import ./game { Game }
import ./tangle { Puzzle }

// A round is taken from the last of these that has it.
pub type Ledger {
  // What the versions from before saves outlasted a crash have saved.
  pub readonly earlier: Diary = Diary(),
  // What this version has saved, in any tab.
  pub readonly saved: Diary = Diary(),
  // The rounds with moves that only this tab has, in its memory.
  pub readonly unsaved: Diary = Diary(),
}

pub fn Ledger.new() -> Ledger { Ledger {} }

// What this tab would show if it were reloaded, and so lost its unsaved moves.
fn Ledger.after_reload(self) -> Diary { @saved.over(@earlier) }

// What this tab shows.
pub fn Ledger.diary(self) -> Diary { @unsaved.over(@after_reload()) }

// What to save in place of `saved`.
pub fn Ledger.to_save(self) -> Diary {
  // It has every unsaved round, and every other saved one just as it was.
  claim every puzzle: Puzzle {
    result.entry_for(puzzle) == (@unsaved.entry_for(puzzle) else @saved.entry_for(puzzle))
  }

  @unsaved.over(@saved)
}

// Takes in what's in storage now.
pub fn Ledger.catch_up(edit self, take earlier: Diary, take saved: Diary) {
  claim @earlier == earlier and @saved == saved

  // A round that another tab has played on in is shown and saved as that tab left it. No other
  // round loses its unsaved moves, even if storage has been cleared.
  claim every puzzle: Puzzle {
    if @after_reload().entry_for(puzzle) is some(theirs)
        and old @after_reload().entry_for(puzzle) != theirs {
      @diary().entry_for(puzzle) == theirs
        and @to_save().entry_for(puzzle) == saved.entry_for(puzzle)
    } else {
      @unsaved.entry_for(puzzle) == old @unsaved.entry_for(puzzle)
    }
  }

  known = @after_reload()
  @earlier = earlier
  @saved = saved
  @unsaved = @unsaved.apart_from_changes(known, @after_reload())
}

pub fn Ledger.record(edit self, puzzle: Puzzle, game: Game, played_at: Moment) {
  claim @earlier == old @earlier and @saved == old @saved

  // The round is unsaved, and so are all those that were.
  claim @unsaved.entry_for(puzzle) is not none
  claim every other: Puzzle {
    other == puzzle or @unsaved.entry_for(other) == old @unsaved.entry_for(other)
  }

  @unsaved.record(puzzle, game, played_at: played_at)
}

// Storage has taken `to_save`.
pub fn Ledger.note_saved(edit self) {
  // A reload would now find every round as this tab showed it.
  claim @unsaved.is_empty()
  claim every puzzle: Puzzle {
    @after_reload().entry_for(puzzle) == old @diary().entry_for(puzzle)
  }

  @saved = @to_save()
  @unsaved = Diary()
}
