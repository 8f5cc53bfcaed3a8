// A slow, plain reading of the specification, which calls none of the package's logic.

import ./rangemask { Condition, Entry, Range, Rule, Table }

fn is_in(ranges: [Range], value: u64) -> Bool {
  ranges.any(range => range.low <= value <= range.high)
}

fn accepts(condition: Condition, value: u64) -> Bool {
  if condition.allowed is some(ranges) and not is_in(ranges, value) { return false }
  not is_in(condition.excluded, value)
}

pub fn rule_accepts(rule: Rule, key: [u64]) -> Bool {
  key.size.all_below(field => accepts(rule.conditions[field], key[field]))
}

pub fn first_match(rules: [Rule], key: [u64]) -> Size? {
  rules.find_where(rule => rule_accepts(rule, key))
}

pub fn outcome_by_rules(rules: [Rule], key: [u64], default_outcome: Int?) -> Int? {
  rules[first_match(rules, key) else return default_outcome].outcome
}

// Encodes a key as README.md says to, from the encoder's description alone.
pub fn encode(compiled: Table, key: [u64]) -> List<u64> {
  var words = key + List.filled(compiled.encoder.column_widths().size - key.size, u64(0))
  for at, bit in compiled.encoder.tag_bits() {
    if is_in(bit.ranges, key[bit.field]) { words[key.size + at / 64] |= u64(1) << (at % 64) }
  }

  words
}

// A matcher that knows only about values and masks.
pub fn matches(entry: Entry, words: [u64]) -> Bool {
  words.size.all_below(at => (words[at] & entry.patterns[at].mask) == entry.patterns[at].value)
}

pub fn outcome_by_entries(compiled: Table, words: [u64]) -> Int? {
  search(compiled.entries, words, compiled.default_outcome())
}

fn search(entries: [Entry], words: [u64], setting: Int?) -> Int? {
  (entries.first_where(entry => matches(entry, words)) else return setting).outcome
}

// Returns the entry whose deletion would change this key's outcome. Only its first match can.
pub fn entry_needed_by(compiled: Table, words: [u64]) -> Size? {
  at = try compiled.entries.find_where(entry => matches(entry, words))
  without = search(compiled.entries[at + 1..], words, compiled.default_outcome())
  if without == compiled.entries[at].outcome { none } else { at }
}

// Counts the aligned blocks that a condition accepts whole, and whose parent it doesn't. It looks
// at every value, so it's only for narrow fields.
pub fn prefix_count_by_values(condition: Condition, width: Int) -> Int {
  var whole = List.filled_by(1 << width, value => accepts(condition, u64(value))), count = 0
  while whole.size > 1 {
    count += whole.chunks(2).filter(pair => pair[0] != pair[1]).size
    whole = whole.chunks(2).map(pair => pair[0] and pair[1])
  }

  if whole[0] { 1 } else { count }
}

// Returns the values at which a condition's answer may change, in order, with the field's first
// value and the one after its last.
fn edges(condition: Condition, width: Int) -> List<i128> {
  var found: List<i128> = [0, i128(1) << width]
  for range in (condition.allowed else []) + condition.excluded {
    found.extend([i128(range.low), i128(range.high) + 1])
  }

  Set.of(found).keys().sorted()
}

// Counts the blocks from `start` up to `end`, always taking the largest aligned one that fits.
fn block_count(start: i128, end: i128) -> Int {
  var count = 0, next = start
  while next < end {
    var size: i128 = 1
    while next % (2 * size) == 0 and next + 2 * size <= end { size *= 2 }
    next += size
    count += 1
  }

  count
}

// Adds up the blocks in each unbroken run of values that a condition accepts.
pub fn prefix_count(condition: Condition, width: Int) -> Int {
  cuts = edges(condition, width)
  var count = 0, start: i128 = 0
  for at in 1..cuts.size {
    if not accepts(condition, u64(cuts[at - 1])) {
      count += block_count(start, cuts[at - 1])
      start = cuts[at]
    }
  }

  count + block_count(start, i128(1) << width)
}

pub fn plain_size(rule: Rule, widths: [Int]) -> Int {
  var size = 1
  for field, width in widths { size *= prefix_count(rule.conditions[field], width) }
  size
}

fn combinations(choices: [List<u64>]) -> List<List<u64>> {
  var keys: List<List<u64>> = [[]]
  for values in choices {
    keys = keys.flat_map(key => values.map(value => key + [value]))
  }

  keys
}

pub fn every_key(widths: [Int]) -> List<List<u64>> {
  combinations(widths.map(width => List.filled_by(1 << width, value => u64(value))))
}

// Returns the keys whose every field is at or beside an end of that field or of one of its ranges.
pub fn edge_keys(widths: [Int], rules: [Rule]) -> List<List<u64>> {
  combinations(List.filled_by(widths.size, field => {
    values = rules
      .flat_map(rule => edges(rule.conditions[field], widths[field]))
      .flat_map(edge => [edge - 2, edge - 1, edge, edge + 1])
      .filter(value => 0 <= value < i128(1) << widths[field])

    Set.of(values).keys().map(value => u64(value))
  }))
}
