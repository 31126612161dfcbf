// Leashes Behind the Hedge: work out a hidden braid from views of three leashes at a time.
import widgets/tooltips
import ./controls
import ./park { Park }

view Page() {
  <main>
    <header>
      <h1>"Leashes Behind the Hedge"</h1>
    </header>
    <section class="board" aria-label="The park">
      <Park/>
      <controls.Arrows/>
      <controls.Toolbar/>
    </section>
    <tooltips.Tooltips/>
  </main>
}
