// The buttons under the park.
import icons { Icon }
import ./round
import ./rules/braid { jump_from }

// Each dog has an arrow for each neighbor that it can jump.
pub view Arrows() {
  <div class="arrows" role="group" aria-label="Calls">
    for lane, dog in round.lineup key lane {
      <div class="dog-{dog.name}">
        <Arrow lane={lane} is_rightward={false}/>
        <Arrow lane={lane} is_rightward={true}/>
      </div>
    }
  </div>
}

view Arrow(lane: Int, is_rightward: Bool) {
  crossing = jump_from(lane, is_rightward) else return
  pass = crossing.pass(round.lineup)
  label = "Call {pass.over.title} over {pass.under.title}"

  <button aria-label={label} data-tip={label} on.click={round.call(crossing)}>
    <Icon name={if is_rightward { icons.redo } else { icons.undo }}/>
  </button>
}

pub view Toolbar() {
  <div class="toolbar">
    <p class="call-count">{round.game.calls.size.with_noun("call", "calls")}</p>
    <button class="ghost" disabled={not round.game.can_take_back()} on.click={round.take_back()}>
      "Undo"
    </button>
    <button
      class="ghost"
      disabled={not round.game.can_take_back()}
      on.click={round.take_all_back()}
    >
      "Undo all"
    </button>
  </div>
}
