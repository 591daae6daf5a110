// Why a shorter stream is the start of a longer one.
part of encoder

// Two searches that differ only in their counts take the same rounds, until one of them stops.
proof fn rounds_agree(tiled: Tiled, fewer: Size, more: Size, caution: F32, n: Int) {
  require fewer <= more, n >= 0, find_steps.given(tiled, fewer, caution).reaches(n)
  require find_steps(tiled, more, caution) returns _

  claim find_steps.given(tiled, more, caution).reaches(n)
  claim identical(
    find_steps.given(tiled, fewer, caution).after(n).progress,
    find_steps.given(tiled, more, caution).after(n).progress,
  )

  if n > 0 { rounds_agree(tiled, fewer, more, caution, n - 1) }
}

proof fn steps_stay(tiled: Tiled, count: Size, caution: F32, n: Int) {
  require n >= 0, find_steps.given(tiled, count, caution).reaches(n)
  require find_steps(tiled, count, caution) returns _
  decreases find_steps.given(tiled, count, caution).passes() - n

  claim find_steps.given(tiled, count, caution)
    .after(n).progress.steps
    .is_prefix_of(find_steps(tiled, count, caution))

  if find_steps.given(tiled, count, caution).reaches(n + 1) {
    steps_stay(tiled, count, caution, n + 1)
  }
}

proof fn ends_with_its_last_round(tiled: Tiled, count: Size, caution: F32, n: Int) {
  require n >= 0, find_steps(tiled, count, caution) returns _
  require find_steps.given(tiled, count, caution).reaches(n)
  require not find_steps.given(tiled, count, caution).reaches(n + 1)

  claim find_steps(tiled, count, caution)
    == find_steps.given(tiled, count, caution).after(n).progress.steps
}

proof fn steps_agree(tiled: Tiled, fewer: Size, more: Size, caution: F32) {
  require fewer <= more

  claim if find_steps(tiled, fewer, caution) returns short
      and find_steps(tiled, more, caution) returns long {
    short.first_items(fewer) == long.first_items(fewer)
  }

  if find_steps(tiled, fewer, caution) returns _ and find_steps(tiled, more, caution) returns _ {
    n = find_steps.given(tiled, fewer, caution).passes()
    rounds_agree(tiled, fewer, more, caution, n)
    steps_stay(tiled, more, caution, n)
    if find_steps.given(tiled, fewer, caution).after(n).progress.steps.size < fewer {
      ends_with_its_last_round(tiled, more, caution, n)
    }
  }
}
