// A list of scores that keeps track of its highest, when a run of neighbors changes at a time.

// A group of scores fills one cache line.
const group_size = 16

// The first round has the scores, and each later one has the highest of each group in the one
// before. Rounds are padded with zeros to whole groups, and the last has a single group.
pub type Tournament { rounds: List<List<F32>>, pub readonly highest: F32 }

// No score may be negative.
pub fn Tournament.new(take scores: List<F32>) -> Tournament {
  count = scores.size
  scores.grow_to(max(count, 1).round_up(group_size), 0.0)
  var rounds: List<List<F32>> = [scores]
  while rounds[rounds.size - 1].size > group_size {
    groups = rounds[rounds.size - 1].size / group_size
    rounds.push(List.filled(groups.round_up(group_size), F32(0)))
  }

  var tournament = Tournament { rounds, highest: 0.0 }
  tournament.replay(0, count)
  tournament
}

pub fn Tournament.score(self, index: Size) -> F32 { @rounds[0][index] }

// The first index that has the highest score.
pub fn Tournament.winner(self) -> Size {
  var index = 0
  for round in reverse @rounds {
    first = index * group_size
    group = round[first..first + group_size]
    index = first + (group.find(@highest) else panic("each round has the highest score"))
  }

  index
}

pub fn Tournament.set(edit self, index: Size, score: F32) {
  @rounds[0][index] = score
  @replay(index, index + 1)
}

// Adds the amounts to the scores from the index `first` on.
pub fn Tournament.raise(edit self, first: Size, amounts: [F32]) {
  edit scores = @rounds[0][first..first + amounts.size]
  for k in 0..amounts.size { scores[k] += amounts[k] }
  @replay(first, first + amounts.size)
}

// Brings the later rounds up to date with the scores from `from` up to `to`.
fn Tournament.replay(edit self, from: Size, to: Size) {
  var first = from, end = to
  for round in 1..@rounds.size {
    (first, end) = (first / group_size, end.ceil_div(group_size))
    for group in first..end {
      @rounds[round][group] = highest_in(@rounds[round - 1], group)
    }
  }

  @highest = highest_in(@rounds[@rounds.size - 1], 0)
}

fn highest_in(round: [F32], group: Size) -> F32 {
  scores = round[group * group_size..(group + 1) * group_size]
  var best = [F32(0); 4]
  for row in 0..group_size / 4 {
    for k in 0..4 { best[k] = higher(scores[4 * row + k], best[k]) }
  }

  higher(higher(best[0], best[1]), higher(best[2], best[3]))
}

inline fn higher(a: F32, b: F32) -> F32 {
  if a > b { a } else { b }
}
