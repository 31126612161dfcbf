import ./notation { braid_of, trio_named }

fn after(calls: Str) -> (Int, Int) {
  progress = progress_of(trio_named("ABC"), braid_of("1 2 1"), braid_of(calls))
  (progress.undone, progress.added)
}

expect after("") == (0, 0)
expect after("5 -1") == (1, 0)
expect after("1") == (0, 1)
expect after("-1 2") == (1, 1)
expect after("-1 -2 -1 2") == (3, 1)
expect after("-2 -1 -2") == (3, 0)
