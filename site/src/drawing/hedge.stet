// The hedge, which is drawn over the top half of the park.
import random

pub const top = 100.0
pub const bottom = 272.0

data Leaf { x: Int, y: Int, angle: Int, shade: Int }

const leaf_shape = "M0 7Q-13 4-11-8Q0-5 0 7Q1-6 12-6Q12 5 0 7z"
const leaves: List<Leaf> = scatter_leaves()

// The leaves are on a jittered grid, which looks random but leaves no bald patches. They get darker
// toward the ground.
fn scatter_leaves() -> List<Leaf> {
  var rng = random.new(6), scattered = List<Leaf>()
  for row in 0..6 {
    for column in 0..19 {
      scattered.push(Leaf {
        x: column * 33 + row % 2 * 16 + rng.between(-9, 9),
        y: 112 + row * 27 + rng.between(-7, 7),
        angle: rng.between(-70, 70),
        shade: (row + rng.below(3)) / 3,
      })
    }
  }

  scattered
}

pub view Hedge(crossings: Int, is_fallen: Bool) {
  <g class="hedge" class.fallen={is_fallen}>
    <rect class="shade" y={bottom - 10.0} width="600" height="20"/>
    for n in 0..14 {
      <circle class="crown" cx={n * 47} cy={top + 22.0} r={30 + n * 7 % 3 * 3}/>
      <circle class="skirt" cx={n * 47 - 12} cy={bottom - 28.0} r={30 + n % 2 * 3}/>
    }
    <rect class="body" y={top + 30.0} width="600" height={bottom - top - 66.0}/>
    for n in 0..14 {
      <circle class="body" cx={n * 47 + 20} cy={top + 42.0} r={28 + n % 2 * 4}/>
      <circle class="body" cx={n * 47 + 8} cy={bottom - 50.0} r={27 + n % 3 * 2}/>
    }
    for at, leaf in leaves key at {
      <path
        class="leaf-{leaf.shade}"
        transform="translate({leaf.x} {leaf.y}) rotate({leaf.angle})"
        d={leaf_shape}
      />
    }
    <g class="sign" transform="translate(300 184) rotate(-2.5)">
      <rect x="-94" y="-34" width="188" height="68" rx="8"/>
      for x in [-82, 82] { <circle cx={x} cy="-22" r="2.2"/> }
      <text class="count" y="-1">"{crossings} crossings"</text>
      <text y="20">"behind this hedge"</text>
    </g>
  </g>
}

// The leaves that the hedge sheds as it falls.
pub view Flurry() {
  <g class="flurry">
    for at, leaf in leaves if at % 3 == 0 key at {
      <g transform="translate({leaf.x} {leaf.y})">
        <path class="loose leaf-{leaf.shade}" d={leaf_shape}/>
      </g>
    }
  </g>
}
