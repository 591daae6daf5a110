// Why the songs keep to their shares.
part of encoder

// Whether the next tone of the song at `a` comes before that of the song at `b`.
spec fn is_before(shares: [Share], a: Int, b: Int) -> Bool {
  require 0 <= a < shares.size, 0 <= b < shares.size

  goes_first(shares[a].song, shares[a].taken, shares[b].song, shares[b].taken)
}

// Whether each song's last tone came before the next of every song that may have more.
spec fn are_fair(shares: [Share]) -> Bool {
  every a in 0..shares.size {
    every b in 0..shares.size {
      shares[a].taken == 0
        or shares[b].has_dropped_out()
        or goes_first(shares[a].song, shares[a].taken - 1, shares[b].song, shares[b].taken)
    }
  }
}

proof fn first_of_three(a: Song, in_a: Int, b: Song, in_b: Int, c: Song, in_c: Int) {
  claim if in_a * b.length() < in_b * a.length() and goes_first(b, in_b, c, in_c) {
    goes_first(a, in_a, c, in_c)
  }
}

proof fn stays_fair(before: [Share], shares: [Share], index: Int) {
  require 0 <= index < before.size, shares.size == before.size, are_fair(before)
  require every k in 0..before.size { before[k].has_dropped_out() or is_before(before, index, k) }
  require every k in 0..shares.size {
    shares[k].song == before[k].song
      and shares[k].taken == before[k].taken + (if k == index { 1 } else { 0 })
      and (shares[k].has_dropped_out() or not before[k].has_dropped_out())
  }

  claim are_fair(shares)
}
