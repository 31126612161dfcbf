// Short ways to write braids in tests.
import ./braid { Crossing, Dog, Pass, all_crossings }
import ./trio { Trio, trio_of }

// Reads a braid such as "1 -3". The gaps count from 1, and a minus puts the right leash on top.
pub fn braid_of(text: Str) -> List<Crossing> {
  text.words().list().map(word => {
    number = word.to_int() else panic("a crossing is a number")
    Crossing { gap: number.abs() - 1, is_left_over: number > 0 }
  })
}

// Writes "A/B" for Alfie over Biscuit.
pub fn spelled(passes: [Pass]) -> Text {
  passes.map(pass => "{pass.over.initial}/{pass.under.initial}").join(" ")
}

pub fn initials(dogs: [Dog]) -> Text { dogs.map(dog => dog.initial).join("") }

// The calls that undo a braid by going back the way it came.
pub fn retraced(braid: [Crossing]) -> List<Crossing> {
  braid.reversed().map(crossing => crossing.opposite())
}

// Reads a trio such as "ACF".
pub fn trio_named(text: Str) -> Trio {
  trio_of(Dog.all.filter(dog => text.contains(dog.initial))) else panic("a trio has three initials")
}

// Reads some trios, such as "ABC ACF".
pub fn trios_named(text: Str) -> List<Trio> { text.words().list().map(trio_named) }

// Writes a braid as braid_of reads it.
pub fn written(braid: [Crossing]) -> Text {
  braid
    .map(crossing => "{if crossing.is_left_over { "" } else { "-" }}{crossing.gap + 1}")
    .join(" ")
}

// Adds each crossing in the first few gaps, apart from the one that would make a loop.
pub fn one_longer(braid: [Crossing], gaps: Int) -> List<List<Crossing>> {
  all_crossings[..2 * gaps]
    .filter(next => braid.last() != next.opposite())
    .map(next => braid + [next])
}
