part of rows

// Rows that hold the key decide it by themselves, and others leave it alone.
pub proof fn decide_by_itself(rows: [Row], tags: [Tag], key: [u64], otherwise: Int?) {
  about decide(rows, tags, key, otherwise)
  claim decide(rows, tags, key, otherwise)
    == if any_holds(rows, tags, key) { decide(rows, tags, key, none) } else { otherwise }
}

pub proof fn decide_joined(front: [Row], back: [Row], tags: [Tag], key: [u64], otherwise: Int?) {
  about decide(front + back, tags, key, otherwise)
  claim decide(front + back, tags, key, otherwise)
    == decide(front, tags, key, decide(back, tags, key, otherwise))
}

// The key's first fields are within these prefixes.
spec fn starts_within(prefixes: [Prefix], key: [u64]) -> Bool {
  prefixes.size <= key.size and every field in 0..prefixes.size { prefixes[field].has(key[field]) }
}

spec fn starts_within_any(picks: [List<Prefix>], key: [u64]) -> Bool {
  any pick in picks { starts_within(pick, key) }
}

proof fn product_only_grows(choices: [List<Prefix>], count: Int) {
  require 0 <= count <= choices.size and every prefixes in choices { prefixes.size > 0 }
  claim product_of_sizes(choices[..count]) <= product_of_sizes(choices)
}

pub proof fn product_follows_sizes(fewer: [List<Prefix>], more: [List<Prefix>]) {
  require fewer.size == more.size and every at in 0..fewer.size { fewer[at].size <= more[at].size }
  claim product_of_sizes(fewer) <= product_of_sizes(more)
}

pub proof fn product_of_ones(choices: [List<Prefix>]) {
  require every prefixes in choices { prefixes.size <= 1 }
  claim product_of_sizes(choices) <= 1
}
