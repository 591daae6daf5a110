// Why multiplying a fraction a place at a time rounds it exactly.
part of song_list

// Whether `whole` is a fraction times `factor`, rounded down.
spec fn is_floor(whole: Int, factor: Int, places: [Digit]) -> Bool {
  one = 10.power(places.size)
  whole * one <= factor * numerator_of(places) < (whole + 1) * one
}

proof fn one_more_place(whole: Int, factor: Int, places: [Digit]) {
  require places.size > 0, whole >= 0, factor >= 0, is_floor(whole, factor, places[1..])

  claim is_floor((factor * places[0] + whole) / 10, factor, places)

  (one, sum) = (10.power(places.size - 1), factor * places[0] + whole)
  prove 10.power(places.size) == 10 * one and one > 0
  prove factor * numerator_of(places)
    == factor * places[0] * one + factor * numerator_of(places[1..])
  prove sum * one <= factor * numerator_of(places) < (sum + 1) * one
  prove sum / 10 * 10 * one <= sum * one
  prove (sum + 1) * one <= (sum / 10 + 1) * 10 * one
}

proof fn halving_rounds(halves: Int, product: Int, one: Int) {
  require halves >= 0, halves * one <= product < (halves + 1) * one

  claim (2 * ((halves + 1) / 2) - 1) * one <= product < (2 * ((halves + 1) / 2) + 1) * one
}
