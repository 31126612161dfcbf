// What the page says once the hedge is down, and the bones that it hands out.
import ./drawing/bone { Bone }
import ./drawing/diagram { Diagram }
import ./lesson { Lesson }
import ./round
import ./rules/braid { Dog, passes_of }
import ./sight { Landmark }
import ./stage { Act }

// What each of the three bones is for.
fn feats(is_lost_to_sniffs: Bool) -> List<Text> {
  second = if is_lost_to_sniffs { "…in under four sniffs…" } else { "…sight unseen…" }
  ["Untangled…", second, "…within par"]
}

table headline(act: Act) -> Str {
  :hiding or :revealing => "Down comes the hedge…"
  :snagged              => "Still tangled!"
  :celebrating          => "Good dogs!"
}

table comment(act: Act) -> Str {
  :hiding or :revealing => "Now the dogs pull, and any crossings that cancel lift off."
  :snagged              => "Now that you can see what's left, keep calling. There's still a bone in it for you."
  :celebrating          => "All six leashes hang straight again."
}

// This takes the picker's place.
pub view Verdict() {
  <div class="verdict" id={Landmark.verdict.id} tabindex="-1">
    <div role="status">
      <h2 id={Landmark.headline.id}>{headline(stage.act)}</h2>
      <p>{comment(stage.act)}</p>
    </div>
    <figure>
      <Diagram dogs={Dog.all} passes={passes_of(round.game.tangle)}/>
      <figcaption>"What the hedge hid"</figcaption>
    </figure>
    // A screen reader only announces a status that was already there, so this one starts empty.
    <div class="after-miss" id={Landmark.lesson.id} role="status">
      if stage.act == :snagged { <Lesson/> }
    </div>
  </div>
}

// This hangs over the park, where there's no longer anything to cover up.
pub view Prize() {
  live bones = round.game.bones()
  live is_lost_to_sniffs = round.game.setback() == :too_many_sniffs

  <div class="prize">
    <h2>"You earned {@bones.with_noun("bone", "bones")}"</h2>
    <ul>
      for at, feat in feats(@is_lost_to_sniffs) key at {
        <li class.earned={at < @bones}>
          <Bone is_earned={at < @bones}/> if at >= @bones {
            <span class="sr-only">"Missed: "</span>
          } {feat}
        </li>
      }
    </ul>
    if round.game.sniffs > 0 {
      <p class="sniffs">
        <strong>{round.game.sniffs.with_noun("sniff", "sniffs")}</strong>
        if @is_lost_to_sniffs { " cost you the second bone" }
      </p>
    }
    if round.puzzle.step(1) is some(next) {
      <button class="primary" autofocus={sight.prize_takes_focus} on.click={round.open(next)}>
        "Next tangle"
      </button>
    }
  </div>
}

// All the bones that the player has earned.
pub view Hoard() {
  // This round's bones are held back until the park has shown that it's won.
  live new_bones = if stage.act == :celebrating { round.game.bones() } else { 0 }
  live bones = round.bones_from_other_rounds + @new_bones

  <p class="hoard"><Bone/>{@bones.with_noun("bone", "bones")}</p>
}
