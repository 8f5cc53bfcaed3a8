part of prefixes

proof fn frees_no_more(a: u64, b: u64, low: u64, high: u64) {
  require is_aligned(low, high) and low <= a <= high and low <= b <= high
  claim low <= (a & ~free_bits(a, b)) and (a | free_bits(a, b)) <= high by bits
}
