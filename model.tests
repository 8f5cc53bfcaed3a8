// A slow, plain reading of the specification, which calls none of the package's logic.

import ./rangemask { Condition, Range, Rule, Table }

fn is_in(ranges: [Range], value: u64) -> Bool {
  ranges.any(range => range.low <= value <= range.high)
}

fn accepts(condition: Condition, value: u64) -> Bool {
  if condition.allowed is some(ranges) and not is_in(ranges, value) { return false }
  not is_in(condition.excluded, value)
}

pub fn outcome_by_rules(rules: [Rule], key: [u64]) -> Int? {
  for rule in rules {
    if key.size.all_below(field => accepts(rule.conditions[field], key[field])) {
      return rule.outcome
    }
  }

  none
}

// A matcher that knows only about values and masks.
pub fn outcome_by_entries(compiled: Table, key: [u64]) -> Int? {
  words = compiled.encoder.encode(key)
  for entry in compiled.entries {
    patterns = entry.patterns
    if words.size.all_below(at => (words[at] & patterns[at].mask) == patterns[at].value) {
      return entry.outcome
    }
  }

  none
}

// Counts the aligned blocks that a condition accepts whole, and whose parent it doesn't.
fn prefix_count(condition: Condition, width: Int) -> Int {
  var whole = List.filled_by(1 << width, value => accepts(condition, u64(value))), count = 0
  while whole.size > 1 {
    count += whole.chunks(2).filter(pair => pair[0] != pair[1]).size
    whole = whole.chunks(2).map(pair => pair[0] and pair[1])
  }

  if whole[0] { 1 } else { count }
}

pub fn plain_size(rule: Rule, widths: [Int]) -> Int {
  var size = 1
  for field, width in widths { size *= prefix_count(rule.conditions[field], width) }
  size
}

pub fn every_key(widths: [Int]) -> List<List<u64>> {
  var keys: List<List<u64>> = [[]]
  for width in widths {
    keys = keys.flat_map(key => List.filled_by(1 << width, value => key + [u64(value)]))
  }

  keys
}
