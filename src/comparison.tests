import ./samples { routine_of }

fn verdict(original: Str, other: Str) -> Verdict {
  compare(routine_of(original).instructions, routine_of(other).instructions, 1, 100)
}

test "the commands, their order and the ending all have to match" {
  original = "push 1 soft push 2 soft end"
  expect verdict(original, "push 2 push 1 soft soft end") == :same
  expect verdict(original, "push 1 push 2 soft soft end") == :different
  expect verdict(original, "push 1 soft end") == :different
  expect verdict(original, "push 1 soft push 2 dup soft soft end") == :different
  expect verdict(original, "push 1 soft push 2 soft a: jump a") == :different
}

test "an endless routine is compared as far as it was played" {
  endless = "a: push 1 wait jump a"
  expect verdict(endless, "a: push 1 abs wait jump a") == :same_so_far
  expect verdict(endless, "a: push 2 wait jump a") == :different
  expect verdict(endless, "push 1 wait a: jump a") == :different
}
