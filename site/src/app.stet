// Leashes Behind the Hedge: work out a hidden braid from views of three leashes at a time.
import widgets/tooltips
import ./controls
import ./notebook { Notebook }
import ./park { Park }
import ./picker { Picker }

view Page() {
  <main>
    <header>
      <h1>"Leashes Behind the Hedge"</h1>
    </header>
    <div class="notes">
      <Picker/>
      <Notebook/>
    </div>
    <section class="board" aria-label="The park">
      <Park/>
      <controls.Arrows/>
      <controls.Toolbar/>
    </section>
    <tooltips.Tooltips/>
  </main>
}
