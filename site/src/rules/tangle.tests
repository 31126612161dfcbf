import codec
import sha256
import ./braid { passes_of }
import ./notation { braid_of, written }

// A saved round is played again against its walk's par, so a change here would change old bones.
expect Walk.all.map(walk => "{walk.crossings}/{walk.par}").join(" ") == "5/4 8/6 11/8 14/10"

test "a tangle is fair, needs untangling, and has all six dogs in it" {
  walk = each(Walk.all)
  for number in 1..=20 {
    tangle = Puzzle { walk, number }.tangle()
    expect is_fair(tangle) and not is_untangled(tangle)
    expect Set.of(passes_of(tangle).flat_map(pass => [pass.over, pass.under])).size == 6
    for at in 1..tangle.size { expect tangle[at] != tangle[at - 1].opposite() }
  }
}

// Links and saved games name a tangle by its number, so a change here would spoil them.
test "a number always gives the same tangle" {
  expect Puzzle { walk: :stroll, number: 1 }.tangle() == braid_of("-3 -4 1 2 -5")
  expect Puzzle { walk: :stroll, number: 2 }.tangle() == braid_of("-1 -4 -2 3 5")
  expect Puzzle { walk: :walkies, number: 1 }.tangle() == braid_of("-2 5 -1 4 5 -2 -3 -2")
  expect Puzzle { walk: :zoomies, number: 1 }.tangle() == braid_of("2 5 -3 -2 -1 -2 -2 5 5 -4 3")
}

fn dealt(walk: Walk, number: Number) -> Text { written(Puzzle { walk, number }.tangle()) }

// The large numbers are just past 32 bits, just past what a float holds exactly, and the last.
test dealt {
  :stroll, 1000                  => "1 4 2 5 3"
  :stroll, 4294967297            => "-1 -2 3 5 4"
  :walkies, 1000                 => "-2 -5 -3 -3 -3 -1 -4 -2"
  :walkies, 9007199254740993     => "2 4 -3 4 5 -4 -1 -4"
  :zoomies, 1000                 => "-2 3 4 -2 -3 2 2 5 1 5 -4"
  :zoomies, 9223372036854775807  => "5 5 3 1 1 1 5 2 -4 5 2"
  :squirrel, 1                   => "2 -4 2 -1 2 -3 4 1 -3 -3 -5 4 2 5"
  :squirrel, 1000                => "2 -4 3 3 -1 -4 -4 2 -5 2 -1 -1 3 -1"
  :squirrel, 4294967297          => "1 -4 -3 4 5 4 1 2 5 -1 5 4 3 -2"
  :squirrel, 9007199254740993    => "-3 2 -3 5 1 1 4 -2 -5 4 3 5 3 2"
  :squirrel, 9223372036854775807 => "1 -2 3 2 1 1 2 3 -1 -5 4 4 4 -1"
}

fn fingerprint(walk: Walk) -> Text {
  codec.hex(sha256.sha256(List.filled_by(2000, at => dealt(walk, at + 1)).join("\n"))[..8])
}

// A change to the fairness check may alter only a few tangles in a thousand, so this covers each
// walk's first two thousand.
test fingerprint {
  :stroll   => "673cb468fada55e0"
  :walkies  => "c449b7efad02e5a4"
  :zoomies  => "31d006e894e7c97e"
  :squirrel => "3407c2604ef0359c"
}
