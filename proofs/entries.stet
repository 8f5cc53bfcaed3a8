part of entries

// The words are the key's tags, with nothing in the bits after the last.
spec fn are_tags_of(words: [u64], tags: [Tag], key: [u64]) -> Bool {
  words.size == tags.size.ceil_div(64) and every word in 0..words.size, bit in 0..64 {
    has_bit(words[word], bit) == (64 * word + bit < tags.size and tags[64 * word + bit].holds(key))
  }
}

proof fn masks_test_tags(masks: [u64], wanted: [Size], words: [u64], tags: [Tag], key: [u64]) {
  require are_tags_of(words, tags, key) and masks.size == words.size
  require every tag in wanted { tag < tags.size }
  require every word in 0..masks.size, bit in 0..64 {
    has_bit(masks[word], bit) == (64 * word + bit < tags.size and wanted.has(64 * word + bit))
  }

  claim (every at in 0..words.size { (words[at] & masks[at]) == masks[at] })
    == has_tags(tags, wanted, key)

  if every at in 0..words.size { (words[at] & masks[at]) == masks[at] } {
    prove every tag in wanted { tags[tag].holds(key) } by {
      prove has_bit(masks[tag / 64], tag % 64)
    }
  }
}

proof fn same_outcome(
  entries: [Entry],
  encoded: [u64],
  rows: [Row],
  tags: [Tag],
  key: [u64],
  default_outcome: Int?,
) {
  require entries.size == rows.size
  require every at, row in rows {
    entries[at].outcome == (row.outcome else default_outcome)
      and all_match(entries[at].patterns, encoded) == row.region.holds(tags, key)
  }

  claim outcome_by_entries(entries, encoded, default_outcome)
    == (decide(rows, tags, key, none) else default_outcome)
}
