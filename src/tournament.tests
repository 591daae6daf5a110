type Step = set(index: u16, score: u8) | raise(first: u16, amounts: List<u8>)

test "it matches a plain list" (steps: List<Step>) {
  size = each(1, 16, 17, 300, capacity)
  var plain = List.filled_by(size, index => F32(index % 7))
  var tournament = Tournament.new()
  tournament.update(0, size, (edit scores) => scores.copy_from(plain))
  for step in steps {
    match step {
      :set(index, score) => {
        plain[Int(index) % size] = F32(score)
        tournament.set(Int(index) % size, F32(score))
      }
      :raise(drawn, amounts) => {
        first = Int(drawn) % size
        fitting = amounts.first_items(size - first).map(amount => F32(amount))
        for k, amount in fitting { plain[first + k] += amount }
        tournament.update(first, fitting.size, (edit scores) => {
          for k, amount in fitting { scores[k] += amount }
        })
      }
    }

    expect plain.all(score => score <= tournament.highest)
    expect tournament.winner() == plain.find(tournament.highest)
  }
}

expect Tournament.new().highest == 0.0
