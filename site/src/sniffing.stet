// What the last sniff said. A phone can't show the picker and the park's buttons at once, so each
// kind of advice is drawn with the controls that follow it.
import icons { Icon }
import ./round
import ./rules/braid { lineup_after }
import ./rules/game { Game }
import ./sight { Landmark }

live is_about_peeking = round.game.advice is some(:peek(_))

// This goes round the picker, and puts its advice underneath.
pub view PeekAdvice(children: view()) {
  <div class="under" id={Landmark.peek_advice.id}>
    children()
    <Status is_its_turn={@is_about_peeking}/>
  </div>
}

// This goes round the park, and puts its advice over the hedge.
pub view CallAdvice(children: view()) {
  <div class="over">
    children()
    <Status id={Landmark.call_advice.id} is_its_turn={not @is_about_peeking}/>
  </div>
}

// A screen reader only announces a status that was already there, so this one starts empty.
view Status(is_its_turn: Bool, ...div) {
  <div role="status" ...>
    if is_its_turn and wording(round.game) is some(words) {
      <p class="advice"><Icon name={icons.paw_print}/>{words}</p>
    }
  </div>
}

fn wording(game: Game) -> Text? {
  match try game.advice {
    :peek(trio) => "Peek at {trio.names()}"
    :call(kept, next) => {
      pass = next.pass(lineup_after(game.tangle + game.calls[..kept]))
      "{lead_in(game.calls.size - kept, "Call")} {pass.over.title} over {pass.under.title}"
    }
    :drop_hedge(kept) => "{lead_in(game.calls.size - kept, "Drop")} the hedge"
  }
}

fn lead_in(undos: Int, verb: Str) -> Text {
  match undos {
    0 => verb
    1 => "Undo your last call, then {verb.lower_ascii()}"
    else => "Undo your last {undos} calls, then {verb.lower_ascii()}"
  }
}
