// Why a narrow page can measure a gain with one product for each sample.
part of page

proof fn difference_of_squares(missing: i16, added: i32) {
  require -max_amplitude <= added <= max_amplitude

  spec after = Int(missing) - added
  spec gain = Int(added) * (after + missing)

  claim gain == Int(missing) * missing - after * after and -(1 << 34) <= gain <= 1 << 34
}

proof fn miss_in_range(recorded: Int, sum: Int, missing: Int) {
  require is_16_bits(sum), missing == recorded - sum

  claim squared_miss(recorded, sum) == missing * missing
}
