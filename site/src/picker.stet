// Choosing three dogs, and peeking at their leashes.
import icons { Icon }
import ./drawing/dogs { Portrait }
import ./round
import ./rules/braid { Dog }
import ./rules/trio { trio_of }

live advised_dogs: List<Dog> = if round.game.advice is some(:peek(trio)) { trio.dogs() } else { [] }

// The dogs that are picked for the next peek, with the latest last.
pub var picked = @advised_dogs
pub live picked_trio = trio_of(@picked)
live can_peek = @picked_trio is some(trio) and not round.game.peeks.has(trio)

fn start_over() { @picked = @advised_dogs }

// Advice to call or to drop the hedge names no dogs to peek at, so it leaves the picks alone.
task follow_round {
  restart on round.times_replaced, round.game.phase, @advised_dogs

  start_over()
}

pub fn toggle(dog: Dog) {
  if round.game.phase != :hidden { return }
  if @picked.has(dog) { @picked.retain(other => other != dog) } else { @picked.push(dog) }
  if @picked.size > 3 { _ = @picked.remove(0) }
}

pub fn peek() {
  trio = @picked_trio else return
  round.peek(trio)
  start_over()
}

pub view Picker() {
  <div class="picker" role="group" aria-label="Pick three dogs">
    for dog in Dog.all key dog {
      <button class="pick dog-{dog.name}" aria-pressed={@picked.has(dog)} on.click={toggle(dog)}>
        <Portrait dog={dog}/>
        {dog.title}
      </button>
    }
    <button class="peek primary" disabled={not @can_peek} on.click={peek()}>
      <Icon name={icons.eye}/>
      if @picked_trio is none {
        "Pick {3 - @picked.size}"
      } else if @can_peek {
        "Peek"
      } else {
        "Seen"
      }
    </button>
  </div>
}
