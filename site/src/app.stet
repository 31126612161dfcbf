import ./drawing/knots { Band, numbered }
import ./drawing/leashes { Weave }
import ./drawing/scenery
import ./park { Park }
import ./rules/braid { Dog, passes_of }
import ./rules/tangle { Puzzle }

view Page() {
  live passes = passes_of(Puzzle { walk: :zoomies, number: 1 }.tangle())
  live knots = Band { top: 100.0, bottom: 520.0 }.lay_out(Dog.all, numbered(@passes))

  <main class="flow narrow">
    <Park weave={Weave { lanes: scenery.lanes, dogs: Dog.all.list(), knots: @knots }}/>
  </main>
}
