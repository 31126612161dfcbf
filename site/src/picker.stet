// Choosing three dogs, and peeking at their leashes.
import icons { Icon }
import ./drawing/dogs { Portrait }
import ./round
import ./rules/braid { Dog }

pub view Picker() {
  <div class="picker" role="group" aria-label="Pick three dogs">
    for dog in Dog.all key dog {
      <button
        class="pick dog-{dog.name}"
        aria-pressed={round.picked.has(dog)}
        on.click={round.toggle_pick(dog)}
      >
        <Portrait dog={dog}/>
        {dog.title}
      </button>
    }
    <button class="peek primary" disabled={not round.can_peek} on.click={round.peek()}>
      <Icon name={icons.eye}/>
      if round.picked_trio is none {
        "Pick {3 - round.picked.size}"
      } else if round.can_peek {
        "Peek"
      } else {
        "Seen"
      }
    </button>
  </div>
}
