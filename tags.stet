// A tag is a spare bit that the encoder sets when a field's value is in a given set. An entry can
// then test that bit in place of the set's prefixes. Tags are referred to by their indexes.

import ./prefixes { Prefix }
import ./values { Overlap, ValueSet }

pub data Tag { field: Size, set: ValueSet }

// Whether the key has each of the wanted tags.
pub spec fn has_tags(tags: [Tag], wanted: [Size], key: [u64]) -> Bool {
  every tag in wanted { tag < tags.size and tags[tag].holds(key) }
}

pub spec fn Tag.holds(self, key: [u64]) -> Bool { @field < key.size and @set.has(key[@field]) }

pub fn Tag.is_set_for(self, key: [u64]) -> Bool {
  claim result == @holds(key)

  value = key[@field]
  @set.overlap(Prefix { low: value, high: value }) == :all_of_it
}

// Says for how many of the keys within these prefixes the tag is set.
pub fn Tag.overlap(self, prefixes: [Prefix]) -> Overlap { @set.overlap(prefixes[@field]) }

// Packs `count` tags into words, 64 to each, from the lowest bit up.
pub fn pack(count: Size, is_set: fn(Int) -> Bool) -> List<u64> {
  var words = List.filled(count.ceil_div(64), u64(0))
  for tag in 0..count {
    if is_set(tag) { words[tag / 64] |= u64(1) << (tag % 64) }
  }

  words
}
