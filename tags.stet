// A tag is a spare bit that the encoder sets when a field's value is in a given set. An entry can
// then test that bit in place of the set's prefixes. Tags are referred to by their indexes.

import ./prefixes { Prefix }
import ./values { Overlap, ValueSet }

pub data Tag { field: Size, set: ValueSet }

// Whether the key has each of the wanted tags.
pub spec fn has_tags(tags: [Tag], wanted: [Size], key: [u64]) -> Bool {
  every tag in wanted { tag < tags.size and tags[tag].holds(key) }
}

pub spec fn are_tags_for(field_count: Int, wanted: [Size], tags: [Tag]) -> Bool {
  every tag in wanted { tag < tags.size and tags[tag].field < field_count }
}

pub spec fn Tag.holds(self, key: [u64]) -> Bool { @field < key.size and @set.has(key[@field]) }

pub fn Tag.is_set_for(self, key: [u64]) -> Bool {
  claim result == @holds(key)

  value = key[@field]
  @set.overlap(Prefix { low: value, high: value }) == :all_of_it
}

// Says for how many of the keys within these prefixes the tag is set.
pub fn Tag.overlap(self, prefixes: [Prefix]) -> Overlap { @set.overlap(prefixes[@field]) }

// Packs `count` tags into words, 64 to each, from the lowest bit up.
pub fn pack(count: Size, is_set: fn(Int) -> Bool) -> List<u64> {
  claim result.size == count.ceil_div(64)
  claim every word in 0..result.size, bit in 0..64 {
    has_bit(result[word], bit) == (64 * word + bit < count and is_set(64 * word + bit))
  }

  claim every word in 0..result.size { result[word] < 1 << min(count - 64 * word, 64) }

  List.filled_by(
    count.ceil_div(64),
    word => pack_word(min(count - 64 * word, 64), bit => is_set(64 * word + bit)),
  )
}

fn pack_word(count: Int, is_set: fn(Int) -> Bool) -> u64 {
  require 0 <= count <= 64
  claim every bit in 0..64 { has_bit(result, bit) == (bit < count and is_set(bit)) }
  claim result < 1 << count

  var word: u64 = 0
  for at in 0..count {
    if is_set(at) { word |= u64(1) << at }
  }

  word
}
