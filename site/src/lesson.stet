// What went wrong in a miss. It goes by the calls at the drop, whatever has been called since.
import ./captions { ticked_caption }
import ./drawing/diagram { Diagram }
import ./round
import ./rules/progress { first_warning, progress_of }
import ./rules/trio { Trio }
import ./sight { Landmark }

pub view Lesson() {
  live telltale = first_warning(round.game.tangle, round.game.peeks, round.game.calls_before_drop())

  <div class="lesson">
    match @telltale {
      some(trio) => <TelltaleView trio={trio}/>
      none => <p id={Landmark.sentence.id}>"No three leashes show what's wrong"</p>
    }
  </div>
}

view TelltaleView(trio: Trio) {
  live progress = progress_of(trio, round.game.tangle, round.game.calls_before_drop())

  <p id={Landmark.sentence.id}>
    if round.game.peeks.has(trio) {
      "Your view of {trio.names()} wasn't straight"
    } else {
      "A peek at {trio.names()} would have warned you"
    }
  </p>
  <figure>
    <Diagram dogs={trio.dogs()} passes={trio.view_of(round.game.tangle)} ticks={@progress.undone}/>
    <figcaption>"At the drop: " <span>{ticked_caption(@progress)}</span></figcaption>
  </figure>
}
