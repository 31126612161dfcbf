// Leashes Behind the Hedge: work out a hidden braid from views of three leashes at a time.
import widgets/dialog
import widgets/tooltips
import ./controls
import ./notebook { Notebook }
import ./park { Park }
import ./picker { Picker }
import ./stage
import ./verdict { Prize, Verdict }
import ./walks { Walks }

view Page() {
  <main>
    <header>
      <h1>"Leashes Behind the Hedge"</h1>
      <Walks/>
    </header>
    <div class="notes">
      if stage.act == :hiding { <Picker/> } else { <Verdict/> }
      <Notebook/>
    </div>
    <section class="board" aria-label="The park">
      <Park/>
      if stage.act == :celebrating { <Prize/> }
      <controls.Arrows/>
      <controls.Toolbar/>
    </section>
    <dialog.ConfirmDialog/>
    <tooltips.Tooltips/>
  </main>
}
