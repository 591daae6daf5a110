// Why the songs keep to their shares, and why the size makes no difference to their turns.
part of encoder

// Whether the next tone of the song at `a` comes before that of the song at `b`.
spec fn is_before(shares: [Share], a: Int, b: Int) -> Bool {
  require 0 <= a < shares.size, 0 <= b < shares.size

  goes_first(shares[a].song, shares[a].taken, shares[b].song, shares[b].taken)
}

// Whether each song's last tone came before the next of every song that may have more.
spec fn are_fair(shares: [Share]) -> Bool {
  every a in 0..shares.size {
    every b in 0..shares.size {
      shares[a].taken == 0
        or shares[b].has_dropped_out()
        or goes_first(shares[a].song, shares[a].taken - 1, shares[b].song, shares[b].taken)
    }
  }
}

proof fn stays_fair(before: [Share], shares: [Share], index: Int) {
  require 0 <= index < before.size, shares.size == before.size, are_fair(before)
  require every k in 0..before.size { before[k].has_dropped_out() or is_before(before, index, k) }
  require every k in 0..shares.size {
    shares[k].song == before[k].song
      and shares[k].taken == before[k].taken + (if k == index { 1 } else { 0 })
      and (shares[k].has_dropped_out() or not before[k].has_dropped_out())
  }

  claim are_fair(shares)
}

// Two medleys that differ only in their counts take the same turns, until one of them stops.
proof fn turns_agree(first: Medley, fewer: Size, more: Size, n: Int) {
  require first.steps.is_empty(), fewer <= more, n >= 0, take_turns.given(first, fewer).reaches(n)
  require take_turns(first, more) returns _

  claim take_turns.given(first, more).reaches(n)
  claim identical(
    take_turns.given(first, fewer).after(n).medley,
    take_turns.given(first, more).after(n).medley,
  )

  if n > 0 { turns_agree(first, fewer, more, n - 1) }
}

proof fn turns_stay(first: Medley, count: Size, n: Int) {
  require first.steps.is_empty(), n >= 0, take_turns.given(first, count).reaches(n)
  require take_turns(first, count) returns _
  decreases take_turns.given(first, count).passes() - n

  claim take_turns.given(first, count)
    .after(n).medley.steps
    .is_prefix_of(take_turns(first, count).steps)

  if take_turns.given(first, count).reaches(n + 1) { turns_stay(first, count, n + 1) }
}

proof fn ends_with_its_last_turn(first: Medley, count: Size, n: Int) {
  require first.steps.is_empty(), n >= 0, take_turns(first, count) returns _
  require take_turns.given(first, count).reaches(n)
  require not take_turns.given(first, count).reaches(n + 1)

  claim take_turns(first, count).steps == take_turns.given(first, count).after(n).medley.steps
}

proof fn medleys_agree(first: Medley, fewer: Size, more: Size) {
  require first.steps.is_empty(), fewer <= more

  claim if take_turns(first, fewer) returns short and take_turns(first, more) returns long {
    short.steps == long.steps.first_items(fewer)
  }

  if take_turns(first, fewer) returns _ and take_turns(first, more) returns _ {
    n = take_turns.given(first, fewer).passes()
    turns_agree(first, fewer, more, n)
    turns_stay(first, more, n)
    ends_with_its_last_turn(first, fewer, n)
  }
}
