// The parts of the park that never move.
import ../rules/braid { Dog }
import ./leashes { Lanes }

pub const width = 600.0
pub const height = 690.0

pub const lanes = Lanes {
  middle: 300.0,
  top: 62.0,
  bottom: 590.0,
  top_spacing: 54.0,
  bottom_spacing: 96.0,
}

const trees: List<(Int, Int, Int)> = [(8, 52, 34), (58, 62, 26), (520, 60, 27), (578, 48, 38)]

const tufts: List<(Int, Int)> = [
  (96, 140), (38, 205), (532, 162), (566, 236), (52, 388), (18, 470), (556, 372), (580, 500),
]

const daisies: List<(Int, Int)> = [
  (52, 150), (84, 232), (505, 128), (540, 212), (24, 362), (44, 438), (16, 528), (574, 410),
  (552, 452),
]

pub view Backdrop() {
  <rect class="sky" width={width} height="120"/>
  <path class="cloud" d="M46 26h44a9 9 0 0 0-9-12 13 13 0 0 0-25-1 9 9 0 0 0-10 13z"/>
  <path class="cloud" d="M392 24h36a8 8 0 0 0-8-10 10 10 0 0 0-20 0 8 8 0 0 0-8 10z"/>
  for at, (x, y, radius) in trees key at { <circle class="tree" cx={x} cy={y} r={radius}/> }
  <path class="hill" d="M0 78Q130 56 300 78T600 72V120H0z"/>
  <path class="lawn" d="M0 98Q300 84 600 98V{height}H0z"/>
  for at, (x, y) in tufts key at { <path class="tuft" d="M{x} {y}l-6-8m6 8v-12m0 12 6-8"/> }
  for at, (x, y) in daisies key at {
    <circle class="petals" cx={x} cy={y} r="4" pathLength="6"/>
    <circle class="pollen" cx={x} cy={y} r="2.4"/>
  }
  for x in [112, 476] {
    <rect class="wood" x={x} y="30" width="12" height="76" rx="4"/>
  }
  <rect class="wood" x="98" y="42" width="404" height="14" rx="5"/>
}

// Each leash hangs from a tag on the rail, so the order that they started in is never a secret.
pub view Tags() {
  for lane, dog in Dog.all key dog {
    <Tag dog={dog} x={lanes.x_at(F64(lane), 6, lanes.top)} y={lanes.top - 12.0}/>
  }
}

pub view Tag(dog: Dog, x: F64, y: F64) {
  <g class="tag dog-{dog.name}" transform="translate({x} {y})">
    <circle r="13"/>
    <text y="5.5">{dog.initial}</text>
  </g>
}
