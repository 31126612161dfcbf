// Leashes Behind the Hedge: work out a hidden braid from views of three leashes at a time.
import site
import widgets/dialog
import widgets/tooltips
import ./controls
import ./guide { Guide }
import ./help { Help, hear_key }
import ./notebook { Notebook }
import ./park { Park }
import ./picker { Picker }
import ./round
import ./sniffing { CallAdvice, PeekAdvice }
import ./stage
import ./verdict { Hoard, Prize, Verdict }
import ./walks { Walks }
import ./warning { UnsavedWarning }

// This lets the built page be served from any folder.
const config = site.Config { base: "./" }

view Page() {
  live is_new_here = round.bones_from_other_rounds == 0
  live shows_guide = stage.act == :hiding and (@is_new_here or round.game.peeks.is_empty())

  <main on.keydown={hear_key(event)}>
    <header>
      <h1>"Leashes Behind the Hedge"</h1>
      <Hoard/>
      <Help/>
      <p class="muted">"Six dogs, one tangle, seen three leashes at a time."</p>
      <Walks/>
    </header>
    <div class="notes">
      if stage.act == :hiding {
        <PeekAdvice><Picker/></PeekAdvice>
      } else {
        <Verdict/>
      }
      <Notebook/>
    </div>
    <section class="board" aria-label="The park">
      <CallAdvice><Park/><UnsavedWarning/></CallAdvice>
      if stage.act == :celebrating { <Prize/> }
      <controls.Arrows/>
      <controls.Toolbar/>
    </section>
    if @shows_guide { <aside aria-label="Guide"><Guide/></aside> }
    <dialog.ConfirmDialog/>
    <tooltips.Tooltips/>
  </main>
}
