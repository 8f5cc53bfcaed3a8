// A prefix is a run of values that one value and mask can match: their high bits are fixed, and
// their low bits are free.

part proofs/prefixes

// Both ends are included, so that a prefix can reach the largest u64.
pub data Prefix { low: u64, high: u64 } where low <= high and is_aligned(low, high)

fn is_aligned(low: u64, high: u64) -> Bool {
  free = low ^ high
  (free & (free +% 1)) == 0 and (low & free) == 0
}

// The claims about the fewest prefixes range over every Prefix, so they rely on this.
pub proof fn prefixes_are_the_aligned_blocks(low: u64, high: u64) {
  claim is_aligned(low, high) == any bits in 0..65 { is_block(low, high, bits) }

  prove if is_aligned(low, high) { is_block(low, high, (low ^ high).bit_width()) }
}

spec fn is_block(low: u64, high: u64, bits: Int) -> Bool {
  0 <= bits <= 64 and (low & ((1 << bits) - 1)) == 0 and high == low + (1 << bits) - 1
}

pub spec fn Prefix.has(self, value: u64) -> Bool { @low <= value <= @high }

// Returns the smallest prefix that holds both values.
pub fn Prefix.around(a: u64, b: u64) -> Prefix {
  claim result.has(a) and result.has(b)
  claim every other: Prefix {
    if other.has(a) and other.has(b) { other.contains(result) }
  }

  free = free_bits(a, b)
  prove every other: Prefix {
    if other.has(a) and other.has(b) { other.low <= (a & ~free) and (a | free) <= other.high }
  } by {
    frees_no_more(a, b, other.low, other.high)
  }

  Prefix { low: a & ~free, high: a | free }
}

// The bits from the highest in which the values differ, down.
fn free_bits(a: u64, b: u64) -> u64 {
  if a == b { 0 } else { u64.max_value() >> (a ^ b).leading_zeros() }
}

pub fn Prefix.halves(self) -> (Prefix, Prefix) {
  require @low < @high
  claim result.0.low == @low and result.0.high + 1 == result.1.low and result.1.high == @high

  // A prefix can't reach across the middle of another without containing it.
  claim every other: Prefix {
    if other.low < result.1.low <= other.high { other.contains(self) }
  }

  free = (@low ^ @high) >> 1
  (Prefix { low: @low, high: @low | free }, Prefix { low: @high & ~free, high: @high })
}

pub fn Prefix.meets(self, other: Prefix) -> Bool { @low <= other.high and other.low <= @high }

pub fn Prefix.contains(self, other: Prefix) -> Bool { @low <= other.low and other.high <= @high }

// Two prefixes can only meet if one contains the other.
pub fn Prefix.intersection(self, other: Prefix) -> Prefix {
  require @meets(other)
  claim result.low == max(@low, other.low) and result.high == min(@high, other.high)

  if @contains(other) { other } else { self }
}

// Returns the smallest prefix that contains both.
pub fn Prefix.joined(self, other: Prefix) -> Prefix {
  claim result.contains(self) and result.contains(other)

  Prefix.around(min(@low, other.low), max(@high, other.high))
}
