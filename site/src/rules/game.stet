// One round: peeks, sniffs and calls while the hedge is up, and then the verdict.
import ./advice { Advice, advice_for, brings_a_win_nearer }
import ./braid { Crossing, rail_order, traced_lineup }
import ./judge { is_untangled }
import ./moves { can_be_straightened }
import ./outcomes { a_win_brings_every_dog_home }
import ./trio { Trio }

// If the hedge drops on leashes that are still tangled, the player may finish in the open.
pub type Phase = hidden | exposed | won

// One more leaves a round one bone at most.
pub const most_sniffs_for_two_bones = 3

pub type Game {
  pub readonly tangle: List<Crossing>,
  pub readonly par: Size,
  pub readonly peeks: List<Trio> = [],
  pub readonly calls: List<Crossing> = [],
  pub readonly phase: Phase = :hidden,
  // The calls at the drop, if they left the leashes tangled.
  pub readonly missed_calls: List<Crossing>? = none,
  pub readonly sniffs: Size = 0,
  // What the last sniff said, for as long as that shows.
  pub readonly advice: Advice? = none,
}
  // Once the hedge is down, the round is won exactly when the leashes are untangled.
  claim @phase == :hidden or (@phase == :won) == can_be_straightened(@tangle + @calls)
  // No view is ever paid for twice.
  claim every later in 0..@peeks.size {
    every earlier in 0..later { @peeks[earlier] != @peeks[later] }
  }
  // Only a drop on tangled leashes is a miss, and there's no play in the open without one.
  claim if @missed_calls is some(missed) {
    @phase != :hidden and not can_be_straightened(@tangle + missed)
  } else {
    @phase != :exposed
  }
  // Advice only shows while it can be followed.
  claim if @advice is some(advice) {
    @phase == :hidden and @sniffs > 0 and advice.can_be_followed(@peeks, @calls)
  }
  // Nothing gives a sniff back, and there's no new advice without a new sniff.
  claim every method {
    @sniffs >= old @sniffs and (@advice is none or @advice == old @advice or @sniffs > old @sniffs)
  }
  // Nothing changes the tangle or its par, or gives a peek back.
  claim every method {
    @tangle == old @tangle and @par == old @par and (old @peeks).is_prefix_of(@peeks)
  }
  // A hedge that's down stays down. From then on no peek or sniff counts, and nothing changes what
  // the calls were at the drop.
  claim every method {
    if old @phase != :hidden {
      @phase != :hidden
        and @peeks == old @peeks
        and @sniffs == old @sniffs
        and @missed_calls == old @missed_calls
    }
  }
  // Nothing spoils a win.
  claim every method {
    if old @phase == :won { identical(self, old self) }
  }

pub fn Game.new(take tangle: List<Crossing>, par: Size) -> Game {
  claim result.tangle == tangle and result.par == par and result.phase == :hidden
  claim result.peeks.is_empty() and result.calls.is_empty() and result.sniffs == 0

  Game { tangle, par }
}

// Everything between the rail and the dogs.
pub fn Game.braid(self) -> List<Crossing> { @tangle + @calls }

// The calls as they last stood with the hedge up, even if some have been undone since.
pub fn Game.calls_before_drop(self) -> [Crossing] {
  if @missed_calls is some(missed) { missed } else { @calls }
}

// Looking at the same three leashes again costs nothing.
pub fn Game.peek(edit self, trio: Trio) {
  claim identical(self, Game { ..old self, peeks: @peeks, advice: @advice })
  claim if old @phase == :hidden and not old @peeks.has(trio) {
    @peeks == old @peeks + [trio] and @advice is none
  } else {
    identical(self, old self)
  }

  if @phase != :hidden or @peeks.has(trio) { return }
  @peeks.push(trio)
  @advice = none
}

pub fn Game.can_sniff(self) -> Bool { @phase == :hidden and @advice is none }

pub fn Game.sniff(edit self) {
  // A sniff never plays for the player.
  claim identical(self, Game { ..old self, sniffs: @sniffs, advice: @advice })
  claim if old @phase == :hidden and old @advice is none {
    @sniffs == old @sniffs + 1
      and @advice is some(advice)
      and brings_a_win_nearer(advice, @tangle, @peeks, @calls)
  } else {
    identical(self, old self)
  }

  if not @can_sniff() { return }
  advice = advice_for(@tangle, @peeks, @calls) else panic("a tangle that's dealt can be solved")
  @sniffs += 1
  @advice = advice
}

// Puts back the sniffs of a saved round, whose peeks and calls before the drop have been made
// again.
pub fn Game.recall_sniffs(edit self, sniffs: Size, advice: Advice?) {
  claim identical(self, Game { ..old self, sniffs: @sniffs, advice: @advice })
  claim if @phase == :hidden { @sniffs == max(old @sniffs, sniffs) }

  if @phase != :hidden or sniffs <= @sniffs { return }
  @sniffs = sniffs
  @advice = still_open(advice, @peeks, @calls)
}

fn still_open(advice: Advice?, peeks: [Trio], calls: [Crossing]) -> Advice? {
  if advice?.can_be_followed(peeks, calls) == true { advice } else { none }
}

pub fn Game.call(edit self, crossing: Crossing) {
  claim @peeks == old @peeks and (@phase == :hidden) == (old @phase == :hidden)
  claim if old @phase == :won {
    identical(self, old self)
  } else {
    @calls == old @calls + [crossing]
  }

  claim @sniffs == old @sniffs
  claim @advice == if old @advice is some(:peek(_)) { old @advice } else { none }

  if @phase == :won { return }
  if @advice is not some(:peek(_)) { @advice = none }
  @calls.push(crossing)
  if @phase == :exposed { @phase = verdict(@tangle + @calls) }
}

// Puts back the calls of a saved miss, all at once. Undoing them one by one could stop at a win
// that Undo all had gone past.
pub fn Game.recall_calls(edit self, take calls: List<Crossing>) {
  claim identical(self, Game { ..old self, calls: @calls, phase: @phase })
  claim if old @phase == :exposed { @calls == calls } else { identical(self, old self) }

  if @phase != :exposed { return }
  @calls = calls
  @phase = verdict(@tangle + @calls)
}

pub fn Game.can_take_back(self) -> Bool { @phase != :won and not @calls.is_empty() }

// In the open, this wins if the last call was all that kept the leashes tangled.
pub fn Game.take_back(edit self) {
  claim identical(self, Game { ..old self, calls: @calls, phase: @phase, advice: @advice })
  claim (@phase == :hidden) == (old @phase == :hidden)
  claim if old @phase != :won { @calls == (old @calls)[..max(old @calls.size - 1, 0)] }
  claim @advice == after_undoing(old @advice, @calls.size)

  if @can_take_back() { @go_back_to(@calls.size - 1) }
}

// The peeks stay, since what's been seen can't be unseen.
pub fn Game.take_all_back(edit self) {
  claim identical(self, Game { ..old self, calls: @calls, phase: @phase, advice: @advice })
  claim (@phase == :hidden) == (old @phase == :hidden)
  claim if old @phase != :won { @calls.is_empty() }
  claim @advice == after_undoing(old @advice, @calls.size)

  if @can_take_back() { @go_back_to(0) }
}

// It goes there in one step, so only the calls that are kept can win.
fn Game.go_back_to(edit self, calls_kept: Size) {
  proved require @phase != :won

  @calls.truncate(calls_kept)
  @advice = still_open(@advice, @peeks, @calls)
  if @phase == :exposed { @phase = verdict(@tangle + @calls) }
}

// Advice outlasts the undoing of the calls that it names, and of no others.
spec fn after_undoing(advice: Advice?, calls_left: Int) -> Advice? {
  match advice {
    some(:call(kept, _)) | some(:drop_hedge(kept)) if calls_left < kept => none
    else => advice
  }
}

pub fn Game.drop_hedge(edit self) {
  claim @phase == if can_be_straightened(@tangle + @calls) { Phase.won } else { Phase.exposed }
  claim identical(self, Game {
    ..old self,
    phase: @phase,
    missed_calls: @missed_calls,
    advice: none,
  })

  claim @calls_before_drop() == old @calls_before_drop()

  if @phase != :hidden { return }
  @advice = none
  @phase = verdict(@tangle + @calls)
  if @phase == :exposed { @missed_calls = @calls }
}

fn verdict(braid: [Crossing]) -> Phase {
  if is_untangled(braid) { :won } else { :exposed }
}

// A sniff counts against par as a peek does.
pub fn Game.is_over_par(self) -> Bool { @peeks.size + @sniffs > @par }

// What keeps a win from earning all three bones.
pub type Setback = missed_drop | too_many_sniffs | over_par

// If there are several, it's the first of them.
pub fn Game.setback(self) -> Setback? {
  // Sniffs are only blamed when they're all that cost the second bone.
  claim (result == :too_many_sniffs) == (@missed_calls is none and @sniffs >= 4)

  if @missed_calls is not none { return :missed_drop }
  if @sniffs > most_sniffs_for_two_bones { return :too_many_sniffs }
  if @is_over_par() { :over_par } else { none }
}

// One bone is for untangling the leashes, a second for doing it unseen with few sniffs, and a third
// for doing that within par.
pub fn Game.bones(self) -> Int {
  // No win goes unrewarded, however roundabout it was, and nothing else is rewarded.
  claim 0 <= result <= 3
    and (result > 0) == (@phase != :hidden and can_be_straightened(@tangle + @calls))
  claim if result > 0 { traced_lineup(@tangle + @calls) == rail_order } by {
    a_win_brings_every_dog_home(@tangle + @calls)
  }

  // A second bone takes calls that had already untangled the leashes when the hedge dropped.
  claim (result >= 2)
    == (@phase != :hidden and can_be_straightened(@tangle + @calls_before_drop()) and @sniffs < 4)

  // However a miss is mended, it never earns what a clean drop does.
  claim if @missed_calls is not none { result <= 1 }
  claim (result == 3) == (result >= 2 and @peeks.size + @sniffs <= @par)

  if @phase != :won { return 0 }
  match @setback() {
    some(:missed_drop) | some(:too_many_sniffs) => 1
    some(:over_par) => 2
    none => 3
  }
}
