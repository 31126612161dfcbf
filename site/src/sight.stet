// What the page scrolls into sight, and where it sends the focus.
import page
import ./round
import ./stage

// The views mark these places with their ids.
pub table Landmark | id: Literal {
  toolbar          | "toolbar"
  peek_advice      | "peek-advice"
  call_advice      | "call-advice"
  verdict          | "verdict"
  headline         | "headline"
  lesson           | "after-miss"
  sentence         | "why"
}

// This is false for a round that was already won when it was opened, and for a player who scrolled
// away during the fall, since the focus would pull them back.
pub var prize_takes_focus = false

// A task runs before the page is drawn again, so this measures it as the player last saw it.
task follow_stage {
  restart on stage.act_before, stage.act

  @prize_takes_focus = false
  before = stage.act_before else return
  match (before, stage.act) {
    (:hiding, :revealing) => show_dogs()
    (:revealing, :snagged) => if not has_scrolled_away() { show_dogs() }
    (:revealing, :celebrating) => @prize_takes_focus = not has_scrolled_away()
    (:snagged, :celebrating) => @prize_takes_focus = true
    else => {}
  }
}

// On a phone, the verdict and the lesson are above the park, so each pushes it down as it comes in.
fn show_dogs() { Window.scroll_into_view(Landmark.toolbar.id) }

fn has_scrolled_away() -> Bool {
  // Measuring is right in any window, but it sends a page test to Chromium. So it's skipped in one
  // that's a desktop's size, which always has the park in sight.
  if Window.matches_media("(min-width: 1280px) and (min-height: 720px)") { return false }
  row = page.rect(page.id_selector(Landmark.toolbar.id)) else panic("the toolbar is always drawn")
  not (0.0 <= row.y + row.height / 2.0 <= F64(Window.size().1))
}

pub fn show_advice() {
  place: Landmark = if round.game.advice is some(:peek(_)) { :peek_advice } else { :call_advice }
  Window.scroll_into_view(place.id)
}

// The focus goes along, so that a screen reader is taken there too.
pub fn show_verdict() {
  Window.focus(Landmark.verdict.id)
  Window.scroll_to(Landmark.verdict.id)

  // If the window is too short for it all, each of these matters more than the one before.
  for place in [Landmark.lesson, :headline, :sentence] { Window.scroll_into_view(place.id) }
}
