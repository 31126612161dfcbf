// How to play.
import ./drawing/diagram { Diagram }
import ./rules/braid { Dog, Pass }

const pair: List<Dog> = [:alfie, :biscuit]
const alfie_over = Pass { over: :alfie, under: :biscuit }
const biscuit_over = Pass { over: :biscuit, under: :alfie }

pub view Guide() {
  <div class="guide">
    <ol>
      <li>
        <strong>"Peek at three leashes."</strong>
        "You'll see them pulled tight, as if the others had vanished. Each view is one piece of the braid."
      </li>
      <li>
        <strong>"Call the dogs back."</strong>
        "Drag a dog over its neighbor, or press its arrow. Undo the lowest crossings first, and always move the dog whose leash is on top."
      </li>
      <li>
        <strong>"Drop the hedge."</strong>
        "Any calls that leave all six leashes straight will win."
      </li>
    </ol>
    <div class="examples">
      <figure>
        <Diagram dogs={pair} passes={[alfie_over, alfie_over]}/>
        <figcaption>"Over and back" <strong class="good">"lifts off"</strong></figcaption>
      </figure>
      <figure>
        <Diagram dogs={pair} passes={[alfie_over, biscuit_over]}/>
        <figcaption>"Taking turns" <strong class="bad">"makes a twist"</strong></figcaption>
      </figure>
    </div>
  </div>
}
