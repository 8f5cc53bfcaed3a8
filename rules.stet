// Rules as the user writes them, and the checks that they fit their fields.

import ./values { Range, ValueSet }

// A field's size in bits. Values are u64s, so a wider field has to be split in two.
pub type Width = Int where 1 <= it <= 64

// Accepts the values that are in an allowed range and in no excluded one. If `allowed` is none,
// the whole field is allowed.
pub data Condition { allowed: List<Range>? = none, excluded: List<Range> = [] }

// Matches the keys that meet all of its conditions, of which there's one for each field.
pub data Rule { conditions: List<Condition>, outcome: Int }

// Rules and fields are numbered from 0.
pub type RuleError =
  | wrong_field_count(rule: Size, expected: Size, found: Size)
  | reversed_range(rule: Size, field: Size, range: Range)
  | range_too_wide(rule: Size, field: Size, range: Range, width: Width)

RuleError is Shown {
  fn text(self) -> Text {
    match self {
      :wrong_field_count(rule, expected, found) =>
        "rule {rule} has {found.with_noun("condition")} for {expected.with_noun("field")}"
      :reversed_range(rule, field, range) =>
        "rule {rule}, field {field}: the range {range.low} to {range.high} runs backward"
      :range_too_wide(rule, field, range, width) =>
        "rule {rule}, field {field}: {range.high} doesn't fit in {width.with_noun("bit")}"
    }
  }
}

// Returns the condition without the values from low to high, including both.
pub fn Condition.except(self, low: u64, high: u64) -> Condition {
  Condition { ..self, excluded: @excluded + [Range { low, high }] }
}

pub fn largest_value(width: Width) -> u64 { u64.max_value() >> (64 - width) }

// Returns the values that the rule accepts in each field. `index` is only for the error.
pub fn value_sets(rule: Rule, index: Size, widths: [Width]) -> List<ValueSet> {
  if rule.conditions.size != widths.size {
    fail RuleError.wrong_field_count(index, widths.size, rule.conditions.size)
  }

  var sets = List<ValueSet>()
  for field, condition in rule.conditions {
    width = widths[field]
    allowed = condition.allowed else [Range { low: 0, high: largest_value(width) }]
    check_ranges(allowed, index, field, width)
    check_ranges(condition.excluded, index, field, width)
    sets.push(ValueSet.of(allowed).without(condition.excluded))
  }

  sets
}

// A reversed range is refused since it could mean either no values or a range that wraps around.
fn check_ranges(ranges: [Range], rule: Size, field: Size, width: Width) {
  for range in ranges {
    if range.low > range.high { fail RuleError.reversed_range(rule, field, range) }
    if range.high > largest_value(width) {
      fail RuleError.range_too_wide(rule, field, range, width)
    }
  }
}
