import ./notation { braid_of, trio_named, trios_named }

fn after_calls(calls: Str) -> Game {
  var game = Game(braid_of("1 2 1 4"), 1)
  for crossing in braid_of(calls) { game.call(crossing) }
  game
}

test "any calls that untangle the leashes win, but not until the hedge drops" {
  var game = after_calls(each("-4 -1 -2 -1", "-1 -2 -4 -1", "-2 -1 -2 -4", "3 5 -3 -5 -2 -1 -4 -2"))
  expect game.phase == :hidden and game.bones() == 0
  game.drop_hedge()
  expect game.phase == :won and game.bones() == 3
}

test "a miss can be finished in the open, for one bone" {
  var game = after_calls("-1 -2 -1 4")
  game.drop_hedge()
  game.call(braid_of("-4")[0])
  expect game.phase == :exposed and game.bones() == 0
  game.call(braid_of("-4")[0])
  expect game.phase == :won and game.bones() == 1
}

test "the calls at the drop are kept, whatever is called or dropped afterward" {
  var game = after_calls("3 -5")
  game.drop_hedge()
  game.call(braid_of("2")[0])
  game.drop_hedge()
  expect game.calls_before_drop() == braid_of("3 -5") and game.calls == braid_of("3 -5 2")
}

test "a peek over par costs a bone, and a repeated one doesn't" {
  (second, bones) = each(("ABC", 3), ("ABD", 2))
  var game = after_calls("-4 -1 -2 -1")
  game.peek(trio_named("ABC"))
  game.peek(trio_named(second))
  game.drop_hedge()
  game.peek(trio_named("DEF"))
  expect game.bones() == bones
}

test "calls can be taken back with the hedge up or down, whenever they were made" {
  var game = after_calls("3 4 2 -5")
  game.take_back()
  expect game.calls == braid_of("3 4 2")
  game.drop_hedge()
  game.call(braid_of("1")[0])
  for left in ["3 4 2", "3 4"] {
    game.take_back()
    expect game.calls == braid_of(left)
  }

  game.take_all_back()
  game.take_back()
  expect game.calls.is_empty() and game.phase == :exposed
  expect game.calls_before_drop() == braid_of("3 4 2")
}

test "an undo that leaves a miss untangled wins one bone, and then nothing can be taken back" {
  var game = after_calls("-4 -1 -2 -1 3")
  game.drop_hedge()
  game.take_back()
  expect game.phase == :won and game.bones() == 1
  game.take_back()
  game.take_all_back()
  expect game.calls == braid_of("-4 -1 -2 -1")
}

test "Undo all doesn't stop at calls that would have won" {
  var game = after_calls("-4 -1 -2 -1 3")
  game.drop_hedge()
  game.take_all_back()
  expect game.calls.is_empty() and game.phase == :exposed
}

test "taking every call back keeps the peeks" {
  var game = after_calls("3 -5")
  game.peek(trio_named("ABC"))
  game.take_all_back()
  expect game.calls.is_empty() and game.peeks.size == 1
}

fn bones_for(peeks: Str, sniffs: Size, par: Size) -> Int {
  var game = Game(braid_of("1"), par)
  for trio in trios_named(peeks) { game.peek(trio) }
  game.recall_sniffs(sniffs, none)
  game.call(braid_of("-1")[0])
  game.drop_hedge()
  game.bones()
}

test bones_for {
  "ABC", 3, 4     => 3
  "ABC ABD", 3, 4 => 2
  "", 4, 4        => 1
  "", 4, 10       => 1
  "ABC ABD", 9, 4 => 1
}

test "advice to undo lasts through the undos that it names, and no further" {
  var game = after_calls("-4 3 3")
  for trio in trios_named("ABC DEF") { game.peek(trio) }
  game.sniff()
  expect game.advice == Advice.call(1, braid_of("-1")[0])
  game.take_back()
  game.peek(trio_named("ABC"))
  game.sniff()
  game.take_back()
  expect game.advice == Advice.call(1, braid_of("-1")[0]) and game.sniffs == 1
  game.take_back()
  expect game.advice is none and game.sniffs == 1
}

test "Undo all only keeps advice that names every call" {
  (calls, is_kept) = each(("3 3", true), ("-4 3 3", false))
  var game = after_calls(calls)
  for trio in trios_named("ABC DEF") { game.peek(trio) }
  game.sniff()
  game.take_all_back()
  expect (game.advice is not none) == is_kept
}
