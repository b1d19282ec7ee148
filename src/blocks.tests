import ./samples { routine_of }

fn spans_of(source: Str) -> List<(Size, Size)> {
  split(routine_of(source)).spans.map(span => (span.first, span.end))
}

test "a block starts at each target and after each branch" {
  expect spans_of("push 1 soft end") == [(0, 3)]
  expect spans_of("push 1 a: lever jump_if_zero a soft end") == [(0, 1), (1, 3), (3, 5)]
}

test "unreachable code has no block, and its jumps split nothing" {
  expect spans_of("jump a jump b a: push 1 b: soft end drop") == [(0, 1), (2, 5)]
}
