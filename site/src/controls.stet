// The buttons under the park.
import icons { Icon }
import widgets/dialog
import ./round
import ./rules/advice { Advice }
import ./rules/braid { jump_from }
import ./rules/game { most_sniffs_for_two_bones }
import ./sight { Landmark }
import ./stage

const most_calls_undone_unasked = 3

live can_undo = stage.takes_calls and round.game.can_take_back()

// Each dog has an arrow for each neighbor that it can jump.
pub view Arrows() {
  <div class="arrows" role="group" aria-label="Calls">
    for lane, dog in round.lineup key lane {
      <div class="dog-{dog.name}">
        <Arrow lane={lane} is_rightward={false}/>
        <Arrow lane={lane} is_rightward={true}/>
      </div>
    }
  </div>
}

view Arrow(lane: Int, is_rightward: Bool) {
  crossing = jump_from(lane, is_rightward) else return
  pass = crossing.pass(round.lineup)
  label = "Call {pass.over.title} over {pass.under.title}"
  is_advised = round.game.advice == Advice.call(round.game.calls.size, crossing)

  <button
    class.advised={is_advised}
    aria-current={is_advised}
    aria-label={label}
    data-tip={label}
    disabled={not stage.takes_calls}
    on.click={round.call(crossing)}
  >
    <Icon name={if is_rightward { icons.redo } else { icons.undo }}/>
  </button>
}

pub view Toolbar() {
  <div class="toolbar" id={Landmark.toolbar.id} tabindex="-1">
    <p class="call-count">{round.game.calls.size.with_noun("call", "calls")}</p>
    if round.game.phase == :hidden {
      <button class="sniff" disabled={not round.game.can_sniff()} on.click={sniff()}>
        "Sniff"
      </button>
      <UndoButtons/>
      <button class="primary" on.click={drop_hedge()}>"Drop the hedge"</button>
    } else if stage.act == :snagged {
      <div class="not-free">
        <p><span>"Not free yet."</span> " " <span>"Keep calling!"</span></p>
        <button on.click={sight.show_verdict()}>"See why"</button>
      </div>
      <UndoButtons/>
    }
  </div>
}

view UndoButtons() {
  <button class="ghost" disabled={not @can_undo} on.click={undo()}>"Undo"</button>
  <button class="ghost" disabled={not @can_undo} on.click={undo_all()}>"Undo all"</button>
}

// Only the sniff that gives up the second bone asks first.
pub action sniff() {
  skip if running

  if not round.game.can_sniff() { return }
  is_meant = round.game.sniffs != most_sniffs_for_two_bones
    or await confirm_for_this_round(
      "Sniff a fourth time?",
      "Four or more sniffs leave you one bone at most.",
      "Sniff anyway",
    )
  if not is_meant { return }
  round.sniff()
  sight.show_advice()
}

pub fn undo() {
  if @can_undo { round.take_back() }
}

action undo_all() {
  skip if running

  calls = round.game.calls.size
  is_meant = calls <= most_calls_undone_unasked
    or await confirm_for_these_calls("Undo all {calls} calls?", "Undo them", "Keep them")
  if is_meant { round.take_all_back() }
}

// With fewer calls than crossings, the press was probably a slip.
action drop_hedge() {
  skip if running

  (crossings, calls) = (round.game.tangle.size, round.game.calls.size)
  made = calls.with_noun("call", "calls")
  is_meant = calls >= crossings
    or await confirm_for_this_round(
      "Drop the hedge already?",
      "It hides {crossings} crossings, and you've made {made}. It won't go back up.",
      "Drop it",
    )
  if is_meant { round.drop_hedge() }
}

// Another tab may play on while a question is showing. A sniff or a drop is for good, so a yes to
// one doesn't count after any move at all in the round, even if that tab then undid it.
fn confirm_for_this_round(question: Str, detail: Str, accept: Str) -> Bool {
  times_replaced = copy round.times_replaced
  is_accepted = await dialog.confirm(question, detail: detail, accept: accept, decline: "Not yet")
  has_other_tab_played = round.times_replaced != times_replaced
  is_accepted and not has_other_tab_played
}

// Undo all has a looser rule, since it only asks about the calls. A yes counts if they and the
// hedge are as they were, even if another tab has peeked, or has made a call and undone it.
fn confirm_for_these_calls(question: Str, accept: Str, decline: Str) -> Bool {
  (calls, phase) = (copy round.game.calls, copy round.game.phase)
  is_accepted =
    await dialog.confirm(question, accept: accept, decline: decline, is_destructive: true)
  is_accepted and round.game.calls == calls and round.game.phase == phase
}
