// Arithmetic on 16 floats at a time. In a `simd fn`, each of these is an instruction or two.
pub const width = 16

pub type Row = [F32; width]
pub type Lane = Int where 0 <= it < width

pub inline fn row(lane: fn(Lane) -> F32) -> Row {
  var out = [F32(0); width]
  for k in 0..width { out[k] = lane(k) }
  out
}

pub inline fn load(items: [F32], at: Int) -> Row {
  part = items[at..at + width]
  row(k => part[k])
}

pub inline fn store(edit items: [F32], at: Int, values: Row) {
  edit part = items[at..at + width]
  for k in 0..width { part[k] = values[k] }
}

// Lane k of the result is lane `source(k)` of the two rows laid end to end.
pub inline fn pick(a: Row, b: Row, source: fn(Lane) -> Int) -> Row {
  row(k => if source(k) < width { a[source(k) & 15] } else { b[source(k) & 15] })
}

pub inline fn plus(a: Row, b: Row) -> Row { row(k => a[k] + b[k]) }
pub inline fn minus(a: Row, b: Row) -> Row { row(k => a[k] - b[k]) }
pub inline fn times(a: Row, b: Row) -> Row { row(k => a[k] * b[k]) }

pub inline fn higher(a: F32, b: F32) -> F32 {
  if a > b { a } else { b }
}

pub inline fn highest(values: Row) -> F32 {
  of_2 = higher_of_pair(values, 8)
  of_4 = higher_of_pair(of_2, 4)
  of_8 = higher_of_pair(of_4, 2)
  higher_of_pair(of_8, 1)[0]
}

inline fn higher_of_pair(values: Row, distance: Lane) -> Row {
  others = pick(values, values, k => k ^ distance)
  row(k => higher(values[k], others[k]))
}

// Adds the lanes that are `distance` apart, and has a's sums followed by b's.
pub inline fn fold_pairs(a: Row, b: Row, distance: Lane) -> Row {
  plus(pick(a, b, k => k + (k & -distance)), pick(a, b, k => k + (k & -distance) + distance))
}

pub inline fn total(values: Row) -> F32 {
  of_2 = fold_pairs(values, values, 8)
  of_4 = fold_pairs(of_2, of_2, 4)
  of_8 = fold_pairs(of_4, of_4, 2)
  fold_pairs(of_8, of_8, 1)[0]
}
