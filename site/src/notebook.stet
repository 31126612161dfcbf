// The views that the player has had so far, with the newest first.
import ./drawing/diagram { Diagram }
import ./round
import ./rules/trio { Trio }

pub view Notebook() {
  live peeks = round.game.peeks

  <section class="notebook" aria-label="Your peeks">
    <header>
      <h2>{@peeks.size.with_noun("peek", "peeks")}</h2>
      <span class="badge par" class.warning={@peeks.size > round.game.par}>
        "Par {round.game.par}"
      </span>
    </header>
    <ul class="views">
      for trio in @peeks.reversed() key trio { <View trio={trio}/> }
    </ul>
  </section>
}

view View(trio: Trio) {
  live passes = trio.view_of(round.game.tangle)

  <li class="view" class.picked={round.picked_trio == trio}>
    <Diagram dogs={trio.dogs()} passes={@passes}/>
    <p class="caption">{@passes.size.with_noun("crossing", "crossings")}</p>
  </li>
}
