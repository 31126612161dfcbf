// The views that the player has had so far, with the newest first.
import icons { Icon }
import storage
import ./captions { plain_caption, ticked_caption }
import ./drawing/diagram { Diagram }
import ./picker
import ./round
import ./rules/fitting { Fit, braids_that_fit }
import ./rules/found { crossings_found }
import ./rules/progress { Progress, progress_of }
import ./rules/trio { Trio }

live shows_ticks = storage.slot("shows_ticks", true)

pub view Notebook() {
  live peeks = round.game.peeks
  live found = crossings_found(round.game.tangle, @peeks)
  live fit = braids_that_fit(round.game.tangle, @peeks)

  // On a narrow screen the views are in a strip, which may have been scrolled away from the newest.
  task show_newest {
    restart on @peeks

    await next_draw()
    Window.scroll("views", 0, 0)
  }

  <section class="notebook" aria-label="Your peeks">
    <header>
      <h2>
        {@peeks.size.with_noun("peek", "peeks")}
        if round.game.sniffs > 0 { ", {round.game.sniffs.with_noun("sniff", "sniffs")}" }
      </h2>
      <span class="badge par" class.warning={round.game.is_over_par()}>"Par {round.game.par}"</span>
      <span class="found" role="status">
        "{@found} of {round.game.tangle.size} crossings found"
      </span>
      <label>
        <input
          type="checkbox"
          role="switch"
          checked={@shows_ticks.value}
          on.change={@shows_ticks.set(checked)}
        />
        "Tick off my calls"
      </label>
      // A screen reader only announces a status that was already there, so this one starts empty.
      <div class="fits" role="status">
        if @fit is some(fit) { <FitLine fit={fit}/> }
      </div>
    </header>
    <ul class="views" id="views">
      for trio in @peeks.reversed() key trio { <View trio={trio}/> }
    </ul>
  </section>
}

view FitLine(fit: Fit) {
  match fit {
    :only_one => <p class="fit badge success">
      <Icon name={icons.circle_check}/>"Only one braid fits your peeks"
    </p>
    :more_than_one => <p class="fit badge warning">
      <Icon name={icons.triangle_alert}/>"More than one braid fits your peeks"
    </p>
  }
}

view View(trio: Trio) {
  live passes = trio.view_of(round.game.tangle)
  live progress: Progress? = if @shows_ticks.value {
    progress_of(trio, round.game.tangle, round.game.calls)
  } else {
    none
  }

  live caption = @progress.map(ticked_caption) else plain_caption(@passes.size)

  <li
    class="view"
    class.picked={picker.picked_trio == trio}
    class.straight={@progress?.hangs_straight() == true}
    class.sliding={@progress?.slides_straight == true}
    class.worse={(@progress?.added else 0) > 0}
  >
    <Diagram dogs={trio.dogs()} passes={@passes} ticks={@progress?.undone else 0}/>
    <p class="caption">{@caption}</p>
  </li>
}
