// Rules as the user writes them, and the checks that they fit their fields.

import ./prefixes { Prefix }
import ./rows { product_of_sizes }
import ./values { Range, ValueSet, in_prefixes, in_ranges }

// A field's size in bits. Values are u64s, so a wider field has to be split in two.
pub type Width = Int where 1 <= it <= 64

// Accepts the values that are in an allowed range and in no excluded one. If `allowed` is none,
// the whole field is allowed.
pub data Condition { allowed: List<Range>? = none, excluded: List<Range> = [] }

// Matches the keys that meet all of its conditions, of which there's one for each field.
pub data Rule { conditions: List<Condition>, outcome: Int }

// Rules and fields are numbered from 0.
pub type RuleError =
  | wrong_field_count(rule: Size, expected: Size, found: Size)
  | reversed_range(rule: Size, field: Size, range: Range)
  | range_too_wide(rule: Size, field: Size, range: Range, width: Width)

RuleError is Shown {
  fn text(self) -> Text {
    match self {
      :wrong_field_count(rule, expected, found) =>
        "rule {rule} has {found.with_noun("condition")} for {expected.with_noun("field")}"
      :reversed_range(rule, field, range) =>
        "rule {rule}, field {field}: the range {range.low} to {range.high} runs backward"
      :range_too_wide(rule, field, range, width) =>
        "rule {rule}, field {field}: {range.high} doesn't fit in {width.with_noun("bit")}"
    }
  }
}

// What the rules mean. The package's claims are stated in these terms.

pub spec fn outcome_by_rules(rules: [Rule], key: [u64], default_outcome: Int?) -> Int? {
  if rules.size == 0 { return default_outcome }
  if rules[0].matches(key) { return rules[0].outcome }
  outcome_by_rules(rules[1..], key, default_outcome)
}

pub spec fn Rule.matches(self, key: [u64]) -> Bool {
  key.size == @conditions.size
    and every field in 0..key.size { @conditions[field].accepts(key[field]) }
}

pub spec fn Condition.accepts(self, value: u64) -> Bool {
  (if @allowed is some(ranges) { in_ranges(ranges, value) }) and not in_ranges(@excluded, value)
}

// For each field, the prefixes hold exactly the values that the rule accepts there. A prefix
// expansion has an entry for each way to pick one from every field.
pub spec fn expands_to(rule: Rule, choices: [List<Prefix>], widths: [Width]) -> Bool {
  choices.size == widths.size and every field in 0..widths.size, value: u64 {
    in_prefixes(choices[field], value) == rule.accepts_in(field, value, widths)
  }
}

spec fn Rule.accepts_in(self, field: Int, value: u64, widths: [Width]) -> Bool {
  0 <= field < min(widths.size, @conditions.size)
    and value <= largest_value(widths[field])
    and @conditions[field].accepts(value)
}

// `size` is that of the rule's shortest prefix expansion, or none if that's too large for an Int.
pub spec fn is_plain_size(size: Int?, rule: Rule, widths: [Width]) -> Bool {
  (any choices: List<List<Prefix>> {
    expands_to(rule, choices, widths) and if size is some(n) { n == product_of_sizes(choices) }
  })
    and every choices: List<List<Prefix>> {
      if expands_to(rule, choices, widths) { is_at_most(size, product_of_sizes(choices)) }
    }
}

pub spec fn is_at_most(size: Int?, limit: Int) -> Bool {
  if size is some(n) { n <= limit } else { Int.max_value() < limit }
}

pub spec fn are_sets_of(sets: [ValueSet], rule: Rule, widths: [Width]) -> Bool {
  sets.size == widths.size
    and rule.conditions.size == widths.size
    and every field in 0..widths.size, value: u64 {
      sets[field].has(value) == rule.accepts_in(field, value, widths)
    }
}

pub spec fn key_fits(key: [u64], widths: [Width]) -> Bool {
  key.size == widths.size
    and every field in 0..key.size { key[field] <= largest_value(widths[field]) }
}

pub spec fn Rule.fits(self, widths: [Width]) -> Bool {
  @conditions.size == widths.size
    and every field in 0..widths.size { @conditions[field].fits(widths[field]) }
}

pub spec fn Condition.fits(self, width: Width) -> Bool {
  (if @allowed is some(ranges) { ranges_fit(ranges, width) }) and ranges_fit(@excluded, width)
}

pub spec fn ranges_fit(ranges: [Range], width: Width) -> Bool {
  every range in ranges { range.low <= range.high <= largest_value(width) }
}

// Returns the condition without the values from low to high, including both.
pub fn Condition.except(self, low: u64, high: u64) -> Condition {
  claim every value: u64 {
    result.accepts(value) == (@accepts(value) and not low <= value <= high)
  }

  Condition { ..self, excluded: @excluded + [Range { low, high }] }
}

pub fn largest_value(width: Width) -> u64 {
  claim result == (1 << width) - 1

  u64.max_value() >> (64 - width)
}

// The prefix of all the values that each field can take.
pub spec fn whole_fields(widths: [Width]) -> [Prefix] {
  widths.map(width => Prefix { low: 0, high: largest_value(width) })
}

// Returns the values that the rule accepts in each field. `index` is only for the error.
pub fn value_sets(rule: Rule, index: Size, widths: [Width]) -> List<ValueSet> {
  claim succeeds == rule.fits(widths)
  claim if succeeds { are_sets_of(result, rule, widths) }

  if rule.conditions.size != widths.size {
    fail RuleError.wrong_field_count(index, widths.size, rule.conditions.size)
  }

  var sets = List<ValueSet>()
  for field, condition in rule.conditions {
    invariant sets.size == field

    width = widths[field]
    allowed = condition.allowed else [Range { low: 0, high: largest_value(width) }]
    check_ranges(allowed, index, field, width)
    check_ranges(condition.excluded, index, field, width)
    sets.push(ValueSet.of(allowed).without(condition.excluded))
  }

  sets
}

// A reversed range is refused since it could mean either no values or a range that wraps around.
fn check_ranges(ranges: [Range], rule: Size, field: Size, width: Width) {
  claim succeeds == ranges_fit(ranges, width)

  for range in ranges {
    if range.low > range.high { fail RuleError.reversed_range(rule, field, range) }
    if range.high > largest_value(width) {
      fail RuleError.range_too_wide(rule, field, range, width)
    }
  }
}
