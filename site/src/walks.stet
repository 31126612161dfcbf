// Choosing how hard a tangle is, and which one to play.
import icons { Icon }
import ./round
import ./rules/tangle { Puzzle, Walk }

pub view Walks() {
  <nav aria-label="Tangles">
    <div class="segmented" role="group" aria-label="Difficulty">
      for walk in Walk.all key walk {
        <button
          aria-pressed={walk == round.puzzle.walk}
          data-tip="{walk.crossings} crossings"
          on.click={round.go_on(walk)}
        >
          {walk.title}
        </button>
      }
    </div>
    <div class="stepper">
      <Step to={round.puzzle.step(-1)} aria-label="Tangle before">
        <Icon name={icons.chevron_left}/>
      </Step>
      <strong>"No. {round.puzzle.number}"</strong>
      <Step to={round.puzzle.step(1)} aria-label="Tangle after">
        <Icon name={icons.chevron_right}/>
      </Step>
    </div>
  </nav>
}

view Step(to: Puzzle?, children: view(), ...button) {
  <button
    class="ghost icon"
    disabled={to is none}
    on.click={if to is some(puzzle) { round.open(puzzle) }}
    ...
  >
    children()
  </button>
}
