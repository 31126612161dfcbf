// One round: peeks and calls while the hedge is up, and then the verdict.
import ./braid { Crossing, rail_order, traced_lineup }
import ./judge { is_untangled }
import ./moves { can_be_straightened }
import ./outcomes { a_win_brings_every_dog_home }
import ./trio { Trio }

// If the hedge drops on leashes that are still tangled, the player may finish in the open.
pub type Phase = hidden | exposed | won

pub type Game {
  pub readonly tangle: List<Crossing>,
  pub readonly par: Size,
  pub readonly peeks: List<Trio> = [],
  pub readonly calls: List<Crossing> = [],
  pub readonly phase: Phase = :hidden,
  pub readonly calls_in_the_open: Int = 0,
}
  // Once the hedge is down, the round is won exactly when the leashes are untangled.
  claim @phase == :hidden or (@phase == :won) == can_be_straightened(@tangle + @calls)
  // No view is ever paid for twice.
  claim every later in 0..@peeks.size {
    every earlier in 0..later { @peeks[earlier] != @peeks[later] }
  }
  // A call only counts as made in the open if the hedge had dropped on leashes that were tangled.
  claim 0 <= @calls_in_the_open <= @calls.size
  claim if @calls_in_the_open > 0 {
    @phase != :hidden
      and not can_be_straightened(@tangle + @calls[..@calls.size - @calls_in_the_open])
  }
  // Nothing changes the tangle or its par, or gives a peek back.
  claim every method {
    @tangle == old @tangle and @par == old @par and (old @peeks).is_prefix_of(@peeks)
  }
  // A hedge that's down stays down. From then on no peek or undo counts, and every call is counted
  // as made in the open.
  claim every method {
    if old @phase != :hidden {
      @phase != :hidden
        and @peeks == old @peeks
        and (old @calls).is_prefix_of(@calls)
        and @calls_in_the_open - old @calls_in_the_open == @calls.size - old @calls.size
    }
  }
  // Nothing spoils a win.
  claim every method {
    if old @phase == :won { identical(self, old self) }
  }

pub fn Game.new(take tangle: List<Crossing>, par: Size) -> Game {
  claim result.tangle == tangle and result.par == par and result.phase == :hidden
  claim result.peeks.is_empty() and result.calls.is_empty()

  Game { tangle, par }
}

// Everything between the rail and the dogs.
pub fn Game.braid(self) -> List<Crossing> { @tangle + @calls }

// Looking at the same three leashes again costs nothing.
pub fn Game.peek(edit self, trio: Trio) {
  claim identical(self, Game { ..old self, peeks: @peeks })
  claim if old @phase == :hidden and not old @peeks.has(trio) {
    @peeks == old @peeks + [trio]
  } else {
    @peeks == old @peeks
  }

  if @phase == :hidden and not @peeks.has(trio) { @peeks.push(trio) }
}

pub fn Game.call(edit self, crossing: Crossing) {
  claim @peeks == old @peeks and (@phase == :hidden) == (old @phase == :hidden)
  claim if old @phase == :won {
    identical(self, old self)
  } else {
    @calls == old @calls + [crossing]
  }

  if @phase == :won { return }
  @calls.push(crossing)
  if @phase == :exposed {
    @calls_in_the_open += 1
    @phase = verdict(@tangle + @calls)
  }
}

pub fn Game.can_take_back(self) -> Bool { @phase == :hidden and not @calls.is_empty() }

pub fn Game.take_back(edit self) {
  claim identical(self, Game { ..old self, calls: @calls })
  claim if @phase == :hidden { @calls == (old @calls)[..max(old @calls.size - 1, 0)] }

  if @can_take_back() { _ = @calls.pop() }
}

// The peeks stay, since what's been seen can't be unseen.
pub fn Game.take_all_back(edit self) {
  claim identical(self, Game { ..old self, calls: @calls })
  claim if @phase == :hidden { @calls.is_empty() }

  if @can_take_back() { @calls.clear() }
}

pub fn Game.drop_hedge(edit self) {
  claim @phase == if can_be_straightened(@tangle + @calls) { Phase.won } else { Phase.exposed }
  claim identical(self, Game { ..old self, phase: @phase })

  @phase = verdict(@tangle + @calls)
}

fn verdict(braid: [Crossing]) -> Phase {
  if is_untangled(braid) { :won } else { :exposed }
}

// One bone is for untangling the leashes, a second for doing it unseen, and a third for doing that
// within par.
pub fn Game.bones(self) -> Int {
  // No win goes unrewarded, however roundabout it was, and nothing else is rewarded.
  claim 0 <= result <= 3
    and (result > 0) == (@phase != :hidden and can_be_straightened(@tangle + @calls))
  claim if result > 0 { traced_lineup(@tangle + @calls) == rail_order } by {
    a_win_brings_every_dog_home(@tangle + @calls)
  }

  // A second bone takes calls that had already untangled the leashes when the hedge dropped.
  spec unseen_calls = @calls[..@calls.size - @calls_in_the_open]
  claim (result >= 2) == (@phase != :hidden and can_be_straightened(@tangle + unseen_calls))
  claim (result == 3) == (result >= 2 and @peeks.size <= @par)

  if @phase != :won { return 0 }
  if @calls_in_the_open > 0 { return 1 }
  if @peeks.size > @par { 2 } else { 3 }
}
