// One round: peeks and calls while the hedge is up, and then the verdict.
import ./braid { Crossing }
import ./judge { ends_at_rest, is_untangled }
import ./trio { Trio }

// If the hedge drops on leashes that are still tangled, the player may finish in the open.
pub type Phase = hidden | exposed | won

pub type Game {
  pub readonly tangle: List<Crossing>,
  pub readonly par: Size,
  pub readonly peeks: List<Trio> = [],
  pub readonly calls: List<Crossing> = [],
  pub readonly phase: Phase = :hidden,
  pub readonly calls_in_the_open: Int = 0,
}
  // Once the hedge is down, the round is won exactly when the leashes are untangled.
  claim @phase == :hidden or (@phase == :won) == ends_at_rest(@tangle + @calls)

pub fn Game.new(take tangle: List<Crossing>, par: Size) -> Game { Game { tangle, par } }

// Everything between the rail and the dogs.
pub fn Game.braid(self) -> List<Crossing> { @tangle + @calls }

// Looking at the same three leashes again costs nothing.
pub fn Game.peek(edit self, trio: Trio) {
  claim identical(self, Game { ..old self, peeks: @peeks })
  claim if old @peeks.has(trio) { @peeks == old @peeks }

  if @phase == :hidden and not @peeks.has(trio) { @peeks.push(trio) }
}

pub fn Game.call(edit self, crossing: Crossing) {
  claim @tangle == old @tangle and (@phase == :hidden) == (old @phase == :hidden)
  claim if old @phase == :won {
    identical(self, old self)
  } else {
    @calls == old @calls + [crossing]
  }

  if @phase == :won { return }
  @calls.push(crossing)
  if @phase == :exposed {
    @calls_in_the_open += 1
    @phase = verdict(@tangle + @calls)
  }
}

pub fn Game.can_take_back(self) -> Bool { @phase == :hidden and not @calls.is_empty() }

pub fn Game.take_back(edit self) {
  claim identical(self, Game { ..old self, calls: @calls })

  if @can_take_back() { _ = @calls.pop() }
}

// The peeks stay, since what's been seen can't be unseen.
pub fn Game.take_all_back(edit self) {
  claim identical(self, Game { ..old self, calls: @calls })

  if @can_take_back() { @calls.clear() }
}

pub fn Game.drop_hedge(edit self) {
  claim @phase == if ends_at_rest(@tangle + @calls) { Phase.won } else { Phase.exposed }
  claim identical(self, Game { ..old self, phase: @phase })

  @phase = verdict(@tangle + @calls)
}

fn verdict(braid: [Crossing]) -> Phase {
  if is_untangled(braid) { :won } else { :exposed }
}

// One bone is for untangling the leashes, a second for doing it unseen, and a third for doing that
// within par.
pub fn Game.bones(self) -> Int {
  // No win goes unrewarded, however roundabout it was, and nothing else is rewarded.
  claim 0 <= result <= 3 and (result > 0) == (@phase != :hidden and ends_at_rest(@tangle + @calls))

  if @phase != :won { return 0 }
  if @calls_in_the_open > 0 { return 1 }
  if @peeks.size > @par { 2 } else { 3 }
}
