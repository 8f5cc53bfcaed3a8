// Compiles prioritized rules with integer ranges and exclusions into ordered value-and-mask
// entries, for a matcher that can only test whether certain bits have certain values.

pub module

part building, trimming, proofs/rangemask, proofs/trimming

import ./drafts { Draft }
import ./entries { are_columns_for, default_in, outcome_by_entries, patterns_fit }
import ./hidden { find_hidden, is_report_on }
import ./needless {
  TaggedRows, are_all_needed, are_all_tested, depends_on, is_renumbered, needed_rows,
  without_unused_tags,
}
import ./planning { paid_plan, shortest_plan }
import ./plans { Goal, Plan, are_fresh, plain_size }
import ./prefixes { Prefix }
import ./rules as input {
  are_sets_of, expands_to, is_plain_size, key_fits, outcome_by_rules, ranges_fit, value_sets,
  whole_fields,
}
import ./rows { Row, any_holds, are_in_order, are_valid, decide, product_of_sizes, rows_of_rule }
import ./spending { choose_tags, choose_tags_within }
import ./tags { Tag }
import ./values { ValueSet, in_ranges, in_sets }
import ./work { Work }

// No list can be longer than this.
const no_limit = 1 << 56

pub type Width = input.Width
pub type Range = values.Range
pub type Condition = input.Condition
pub type Rule = input.Rule
pub type RuleError = input.RuleError
pub type Pattern = entries.Pattern
pub type Entry = entries.Entry
pub type Encoder = entries.Encoder
pub type TagBit = entries.TagBit
pub type KeyError = entries.KeyError

pub type Table {
  // The first entry that matches an encoded key decides its outcome.
  pub readonly entries: List<Entry>,
  pub readonly encoder: Encoder,

  // There's one for each rule, in the rules' order.
  pub readonly shares: List<Share>,
}
  claim every entry in @entries { entry.patterns.size == @encoder.column_count() }

// The table says what its default is, and if there is one then no entry carries a miss.
spec fn Table.has_default(self, default_outcome: Int?) -> Bool {
  @default_outcome() == default_outcome
    and (default_outcome is none or every entry in @entries { entry.outcome is not none })
}

// The columns are the fields and then the tags, and the entries and the tags fit them.
spec fn Table.has_columns_for(self, widths: [Width]) -> Bool {
  are_columns_for(@encoder.column_widths(), widths, @encoder.tag_bits().size)
    and (every entry in @entries { patterns_fit(entry.patterns, @encoder.column_widths()) })
    and every bit in @encoder.tag_bits() {
      bit.field < widths.size and ranges_fit(bit.ranges, widths[bit.field])
    }
}

// Each rule's entries are together, in the rules' order. Its share counts them, and no prefix
// expansion of it would be shorter.
spec fn Table.has_shares_for(self, rules: [Rule], widths: [Width]) -> Bool {
  @shares.size == rules.size
    and @shares.sum(share => share.entries) == @entries.size
    and (every at in 1..@entries.size { @entries[at - 1].rule <= @entries[at].rule })
    and every at, share in @shares {
      share.entries == @entries.count(entry => entry.rule == at)
        and is_plain_size(share.plain_entries, rules[at], widths)
        and (if share.plain_entries is some(plain) { share.entries <= plain })
        and every choices: Expansion {
          if expands_to(rules[at], choices, widths) { share.entries <= product_of_sizes(choices) }
        }
    }
}

// A rule's share of the table.
pub data Share {
  entries: Size,

  // How many of those come first to keep excluded keys out of the rest.
  blocking_entries: Size,

  // How many entries plain prefix expansion would take, or none if that's too many for an Int.
  plain_entries: Int?,
}

// A rule's prefixes for each field.
type Expansion = List<List<Prefix>>

spec fn are_expansions_of(expansions: [Expansion], rules: [Rule], widths: [Width]) -> Bool {
  expansions.size == rules.size
    and every at, rule in rules { expands_to(rule, expansions[at], widths) }
}

spec fn total_size(expansions: [Expansion]) -> Int {
  expansions.sum(each => product_of_sizes(each))
}

pub data TooManyEntries { max_entries: Size }

TooManyEntries is Shown {
  fn text(self) -> Text {
    "the table would have more entries than max_entries, which is {@max_entries}"
  }
}

pub fn anything() -> Condition {
  claim every value: u64 { result.accepts(value) }

  Condition {}
}

pub fn exactly(value: u64) -> Condition {
  claim every other: u64 { result.accepts(other) == (other == value) }

  between(value, value)
}

// Accepts the values from low to high, including both.
pub fn between(low: u64, high: u64) -> Condition {
  claim every value: u64 { result.accepts(value) == (low <= value <= high) }

  any_of([Range { low, high }])
}

// Accepts the values in any of the ranges, which may overlap and be in any order.
pub fn any_of(take ranges: List<Range>) -> Condition {
  claim every value: u64 { result.accepts(value) == in_ranges(old ranges, value) }

  Condition { allowed: ranges }
}

// Compiles rules over fields of the given widths. Where several rules match a key, the first wins.
// `spare_bits` is how many bits the matcher can compare beyond those of the fields.
//
// A few overlapping rules over many fields can need more entries than memory holds. Pass the
// matcher's capacity as `max_entries`, and the call fails as soon as the table would pass it.
//
// A key that matches no rule gets `default_outcome`, or a miss if that's none. The default takes no
// entry, so the matcher has to give it to the keys that match no entry.
pub fn compile(
  widths: [Width],
  rules: [Rule],
  spare_bits: Size = 0,
  max_entries: Size = no_limit,
  default_outcome: Int? = none,
) -> Table fails RuleError | TooManyEntries {
  // The recursions halve a prefix or a list at each level, so they're at most about 150 deep.
  claim never panics except ["deep recursion"]
  claim terminates
  claim (fails RuleError) == not every rule in rules { rule.fits(widths) }

  // If any prefix expansion of the rules would fit, then so does the table.
  claim every expansions: List<Expansion> {
    if are_expansions_of(expansions, rules, widths) and total_size(expansions) <= max_entries {
      never fails TooManyEntries
    }
  }

  claim if succeeds {
    every key: List<u64> {
      if key_fits(key, widths) {
        outcome_by_entries(result.entries, result.encoder.encode(key), result.default_outcome())
          == outcome_by_rules(rules, key, default_outcome)
      }
    }
  }

  claim if succeeds { result.has_default(default_outcome) }

  claim if succeeds {
    every key: List<u64> {
      (result.encoder.encode(key) succeeds) == key_fits(key, widths)
    }
  }

  claim if succeeds { result.has_columns_for(widths) }
  claim if succeeds { result.has_shares_for(rules, widths) }
  claim if succeeds {
    result.encoder.column_widths().sum() <= widths.sum() + spare_bits
  }

  claim if succeeds {
    result.encoder.tag_bits().size <= spare_bits and result.entries.size <= max_entries
  }

  goals = goals_for(rules, widths, default_outcome)
  prove every expansions: List<Expansion> {
    if are_expansions_of(expansions, rules, widths) { expand_goals(expansions, goals) }
  }

  prove every goal in goals { goal.is_inside(whole_fields(widths)) }
  tags = choose_tags(goals, spare_bits)

  var work = Work.unlimited()
  found = rows_within(goals, tags, max_entries, edit work) catch _ {
    panic("the work has no limit")
  }

  rows = found else fail TooManyEntries { max_entries }
  table_of(rows, tags, goals, rules, widths, default_outcome)
}

// `max_entries` refuses just the tables that are longer than it, and has no effect on the others.
pub proof fn max_entries_only_refuses_what_is_too_long(
  widths: [Width],
  rules: [Rule],
  spare_bits: Size,
  roomy: Size,
  max_entries: Size,
  default_outcome: Int?,
) {
  claim if compile(widths, rules, spare_bits, roomy, default_outcome) returns table {
    if table.entries.size <= max_entries {
      compile(widths, rules, spare_bits, max_entries, default_outcome).entries == table.entries
        and compile(widths, rules, spare_bits, max_entries, default_outcome).encoder
          == table.encoder
    } else {
      compile(widths, rules, spare_bits, max_entries, default_outcome) fails TooManyEntries
    }
  }
}

// Returns what the matcher has to give a key that matches no entry, or none if that's a miss.
pub fn Table.default_outcome(self) -> Int? { default_in(@encoder) }

// Does what a matcher would: encodes the key, and returns the outcome of the first entry that
// matches, or else the default. It tries the entries one at a time.
pub fn Table.lookup(self, key: [u64]) -> Int? fails KeyError {
  claim never panics
  claim terminates
  claim succeeds == (@encoder.encode(key) succeeds)
  claim if succeeds {
    result == outcome_by_entries(@entries, @encoder.encode(key), @default_outcome())
  }

  encoded = @encoder.encode(key)
  for entry in @entries {
    if entry.matches(encoded) { return entry.outcome }
  }

  @default_outcome()
}
