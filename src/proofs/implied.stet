// The needs are only simplified by ignoring outcomes that `is_possible` rules out. This shows that
// no real value has such an outcome.
part of needs

pub proof fn implied_is_right(a: Test, b: Test, value: Str) {
  claim if a.passes(value) == true and implied(a, b) is some(passes) { b.passes(value) == passes }

  if a.steps is [.., :one_of(ours)]
      and b.steps is [.., :one_of(theirs)]
      and a.steps[..a.steps.size - 1] == b.steps[..b.steps.size - 1] {
    some_choice_decides(a.steps, b.steps, ours, theirs, :text(value))
  }
}

// Tests that differ only in their last choices compare the same value with those.
proof fn some_choice_decides(
  a: [Step],
  b: [Step],
  ours: List<Literal>,
  theirs: List<Literal>,
  value: Literal,
) {
  require a.size > 0 and a.size == b.size and a[..a.size - 1] == b[..b.size - 1]
  require a[a.size - 1] == :one_of(ours) and b[b.size - 1] == :one_of(theirs)
  claim if steps.run(a, value) returns first {
    if steps.run(b, value) returns second {
      if first is :gives(answer) and steps.is_true(answer) {
        any choice in ours { second == :gives(:boolean(steps.is_among(choice, theirs))) }
      }
    }
  }

  if a.size > 1 and steps.apply(a[0], value) is :gives(next) {
    some_choice_decides(a[1..], b[1..], ours, theirs, next)
  }
}
