// Choosing how hard a tangle is, and which one to play.
import icons { Icon }
import ./drawing/bone { Bone }
import ./round
import ./rules/tangle { Puzzle, Walk }
import ./stage

pub view Walks() {
  // This round's bones are held back until the park has shown that it's won.
  live new_bones = if stage.act == :celebrating { round.game.bones() } else { 0 }
  live bones = round.bones_from_other_rounds + @new_bones

  <nav aria-label="Tangles">
    <div class="segmented" role="group" aria-label="Difficulty">
      for walk in Walk.all key walk {
        <button
          aria-pressed={walk == round.puzzle.walk}
          data-tip="{walk.crossings} crossings"
          on.click={round.go_on(walk)}
        >
          {walk.title}
        </button>
      }
    </div>
    <div class="stepper">
      <Step to={round.puzzle.step(-1)} aria-label="Tangle before">
        <Icon name={icons.chevron_left}/>
      </Step>
      <strong>"No. {round.puzzle.number}"</strong>
      <Step to={round.puzzle.step(1)} aria-label="Tangle after">
        <Icon name={icons.chevron_right}/>
      </Step>
    </div>
    <p class="hoard"><Bone/>{@bones.with_noun("bone", "bones")}</p>
  </nav>
}

view Step(to: Puzzle?, children: view(), ...button) {
  <button
    class="ghost icon"
    disabled={to is none}
    on.click={if to is some(puzzle) { round.open(puzzle) }}
    ...
  >
    children()
  </button>
}
