// Why the songs keep to their shares, and why the size makes no difference to their turns.
part of encoder

// Whether the next tone of the song at `a` comes before that of the song at `b`.
spec fn is_before(searches: [SongSearch], a: Int, b: Int) -> Bool {
  require 0 <= a < searches.size, 0 <= b < searches.size

  goes_first(searches[a].song, searches[a].taken, searches[b].song, searches[b].taken)
}

// Whether each song's last tone came before the next of every song that may have more.
spec fn are_fair(searches: [SongSearch]) -> Bool {
  every a in 0..searches.size {
    every b in 0..searches.size {
      searches[a].taken == 0
        or searches[b].has_dropped_out()
        or goes_first(searches[a].song, searches[a].taken - 1, searches[b].song, searches[b].taken)
    }
  }
}

proof fn stays_fair(before: [SongSearch], searches: [SongSearch], index: Int) {
  require 0 <= index < before.size, searches.size == before.size, are_fair(before)
  require every k in 0..before.size { before[k].has_dropped_out() or is_before(before, index, k) }
  require every k in 0..searches.size {
    searches[k].song == before[k].song
      and searches[k].taken == before[k].taken + (if k == index { 1 } else { 0 })
      and (searches[k].has_dropped_out() or not before[k].has_dropped_out())
  }

  claim are_fair(searches)
}

// Two medleys that differ only in their counts take the same turns, until one of them stops.
proof fn turns_agree(first: Medley, fewer: Size, more: Size, n: Int) {
  require first.steps.is_empty(), fewer <= more, n >= 0, take_turns.given(first, fewer).reaches(n)
  require take_turns(first, more) returns _

  claim take_turns.given(first, more).reaches(n)
  claim identical(
    take_turns.given(first, fewer).after(n).medley,
    take_turns.given(first, more).after(n).medley,
  )

  if n > 0 { turns_agree(first, fewer, more, n - 1) }
}

proof fn turns_stay(first: Medley, count: Size, n: Int) {
  require first.steps.is_empty(), n >= 0, take_turns.given(first, count).reaches(n)
  require take_turns(first, count) returns _
  decreases take_turns.given(first, count).passes() - n

  claim take_turns.given(first, count)
    .after(n).medley.steps
    .is_prefix_of(take_turns(first, count).steps)

  if take_turns.given(first, count).reaches(n + 1) { turns_stay(first, count, n + 1) }
}

proof fn ends_with_its_last_turn(first: Medley, count: Size, n: Int) {
  require first.steps.is_empty(), n >= 0, take_turns(first, count) returns _
  require take_turns.given(first, count).reaches(n)
  require not take_turns.given(first, count).reaches(n + 1)

  claim take_turns(first, count).steps == take_turns.given(first, count).after(n).medley.steps
}

proof fn medleys_agree(first: Medley, fewer: Size, more: Size) {
  require first.steps.is_empty(), fewer <= more

  claim if take_turns(first, fewer) returns short and take_turns(first, more) returns long {
    short.steps == long.steps.first_items(fewer)
  }

  if take_turns(first, fewer) returns _ and take_turns(first, more) returns _ {
    n = take_turns.given(first, fewer).passes()
    turns_agree(first, fewer, more, n)
    turns_stay(first, more, n)
    ends_with_its_last_turn(first, fewer, n)
  }
}
