// Compiles prioritized rules with integer ranges and exclusions into ordered value-and-mask
// entries, for a matcher that can only test whether certain bits have certain values.

pub module

import ./entries
import ./rows { Region, Row }
import ./rules as input { value_sets }
import ./values

pub type Width = input.Width
pub type Range = values.Range
pub type Condition = input.Condition
pub type Rule = input.Rule
pub type RuleError = input.RuleError
pub type Pattern = entries.Pattern
pub type Entry = entries.Entry
pub type Encoder = entries.Encoder
pub type KeyError = entries.KeyError

pub type Table {
  // The first entry that matches an encoded key decides its outcome.
  pub readonly entries: List<Entry>,
  pub readonly encoder: Encoder,

  // There's one for each rule, in the rules' order.
  pub readonly shares: List<Share>,
}

// A rule's share of the table.
pub data Share {
  entries: Size,

  // How many entries plain prefix expansion would take, or none if that's too many for an Int.
  plain_entries: Int?,
}

pub fn anything() -> Condition { Condition {} }

pub fn exactly(value: u64) -> Condition { between(value, value) }

// Accepts the values from low to high, including both.
pub fn between(low: u64, high: u64) -> Condition { any_of([Range { low, high }]) }

// Accepts the values in any of the ranges, which may overlap and be in any order.
pub fn any_of(take ranges: List<Range>) -> Condition { Condition { allowed: ranges } }

// Compiles rules over fields of the given widths. Where several rules match a key, the first wins.
pub fn compile(widths: [Width], rules: [Rule]) -> Table fails RuleError {
  var accepted = List<List<values.ValueSet>>()
  for index, rule in rules { accepted.push(value_sets(rule, index, widths)) }

  // The table is built from its end, so these are in reverse order.
  var built = List<Row>(), shares = List<Share>()
  for index, sets in reverse accepted {
    plain = sets.map(set => set.prefixes())
    size_before = built.size
    for prefixes in reverse rows.combinations(plain) {
      built.push(Row { region: Region { prefixes }, outcome: rules[index].outcome, rule: index })
    }

    shares.push(Share {
      entries: built.size - size_before,
      plain_entries: rows.combination_count(plain),
    })
  }

  encoder = entries.encoder_for(widths)
  Table {
    entries: built.reversed().map(row => entries.entry_for(row, encoder)),
    encoder,
    shares: shares.reversed(),
  }
}

// Does what a matcher would: encodes the key, and returns the outcome of the first entry that
// matches. It tries the entries one at a time.
pub fn Table.lookup(self, key: [u64]) -> Int? fails KeyError {
  encoded = @encoder.encode(key)
  (try @entries.first_where(entry => entry.matches(encoded))).outcome
}
