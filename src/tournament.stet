// 4,096 scores that keep track of their highest, when a run of neighbors changes at a time.
import masks { bitmask_x16, first_set_bit }
import ./rows { highest, load, width }

pub const capacity = width * width * width

// Each round has the highest of each row in the one before. No score may be negative.
pub type Tournament {
  pub readonly scores: List<F32> = [],
  semifinal: List<F32> = [],
  final: [F32; width] = [0.0; width],
  pub readonly highest: F32 = 0.0,
}

pub fn Tournament.new() -> Tournament {
  Tournament {
    scores: List.filled(capacity, F32(0)),
    semifinal: List.filled(capacity / width, F32(0)),
  }
}

// A placeholder, which has no room for scores.
pub fn Tournament.empty() -> Tournament { Tournament {} }

// The first index that has the highest score.
pub simd fn Tournament.winner(self) -> Size {
  find(@scores, find(@semifinal, find(@final, 0, @highest), @highest), @highest)
}

inline fn find(round: [F32], group: Size, score: F32) -> Size {
  scores = load(round, group * width)
  group * width + first_set_bit(bitmask_x16(k => scores[k] == score))
}

// Visits each row that has a score of at least the bar, by its first index, from the last row back.
// Each visit returns the bar for the rest.
pub inline fn Tournament.each_row_from(self, first_bar: F32, visit: fn(Size, F32) -> F32) {
  var bar = first_bar
  for section in reverse 0..width {
    if @final[section] < bar { continue }
    var groups = reaching(@semifinal, section, bar)
    while groups != 0 {
      last = groups.bit_width() - 1
      bar = visit((section * width + last) * width, bar)
      groups = reaching(@semifinal, section, bar) & ((u64(1) << last) - 1)
    }
  }
}

// The same, for each score and its index.
pub inline fn Tournament.each_from(self, first_bar: F32, visit: fn(Size, F32) -> F32) {
  @each_row_from(first_bar, (first, row_bar) => {
    var bar = row_bar
    for index in first..first + width {
      if @scores[index] >= bar { bar = visit(index, @scores[index]) }
    }

    bar
  })
}

inline fn reaching(round: [F32], group: Size, bar: F32) -> u64 {
  scores = load(round, group * width)
  bitmask_x16(k => scores[k] >= bar)
}

// Lets `change` edit a run of the scores.
pub inline fn Tournament.update(edit self, first: Size, count: Size, change: fn(edit [F32])) {
  change(edit @scores[first..first + count])
  @replay(first, first + count)
}

pub fn Tournament.set(edit self, index: Size, score: F32) {
  @scores[index] = score
  @replay(index, index + 1)
}

// Brings the later rounds up to date with the scores from `from` up to `to`.
simd fn Tournament.replay(edit self, from: Size, to: Size) {
  for group in from / width..to.ceil_div(width) {
    @semifinal[group] = highest(load(@scores, group * width))
  }

  for group in from / (width * width)..to.ceil_div(width * width) {
    @final[group] = highest(load(@semifinal, group * width))
  }

  @highest = highest(@final)
}
