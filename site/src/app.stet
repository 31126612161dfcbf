// Leashes Behind the Hedge: work out a hidden braid from views of three leashes at a time.
import widgets/dialog
import widgets/tooltips
import ./controls
import ./guide { Guide }
import ./help { Help, hear_key }
import ./notebook { Notebook }
import ./park { Park }
import ./picker { Picker }
import ./round
import ./stage
import ./verdict { Prize, Verdict }
import ./walks { Walks }

view Page() {
  live is_new_here = round.bones_from_other_rounds == 0
  live shows_guide = stage.act == :hiding and (@is_new_here or round.game.peeks.is_empty())

  <main on.keydown={hear_key(event)}>
    <header>
      <hgroup>
        <h1>"Leashes Behind the Hedge"</h1>
        <p>"Six dogs have made one tangle. You can only see it three leashes at a time."</p>
      </hgroup>
      <Help/>
      <Walks/>
    </header>
    <div class="notes">
      if stage.act == :hiding { <Picker/> } else { <Verdict/> }
      <Notebook/>
    </div>
    <section class="board" aria-label="The park">
      <Park/>
      if stage.act == :celebrating { <Prize/> }
      <controls.Arrows/>
      <controls.Toolbar/>
    </section>
    if @shows_guide { <aside aria-label="Guide"><Guide/></aside> }
    <dialog.ConfirmDialog/>
    <tooltips.Tooltips/>
  </main>
}
