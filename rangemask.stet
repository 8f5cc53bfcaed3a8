// Compiles prioritized rules with integer ranges and exclusions into ordered value-and-mask
// entries, for a matcher that can only test whether certain bits have certain values.

pub module

import ./drafts { Draft }
import ./entries
import ./plans { Goal, plain_plan, shortest_plan }
import ./rules as input { value_sets }
import ./spending { choose_tags }
import ./values

// No list can be longer than this.
const no_limit = 1 << 56

pub type Width = input.Width
pub type Range = values.Range
pub type Condition = input.Condition
pub type Rule = input.Rule
pub type RuleError = input.RuleError
pub type Pattern = entries.Pattern
pub type Entry = entries.Entry
pub type Encoder = entries.Encoder
pub type TagBit = entries.TagBit
pub type KeyError = entries.KeyError

pub type Table {
  // The first entry that matches an encoded key decides its outcome.
  pub readonly entries: List<Entry>,
  pub readonly encoder: Encoder,

  // There's one for each rule, in the rules' order.
  pub readonly shares: List<Share>,
}

// A rule's share of the table.
pub data Share {
  entries: Size,

  // How many of those come first to keep excluded keys out of the rest.
  blocking_entries: Size,

  // How many entries plain prefix expansion would take, or none if that's too many for an Int.
  plain_entries: Int?,
}

pub data TooManyEntries { max_entries: Size }

TooManyEntries is Shown {
  fn text(self) -> Text {
    "the table would have more entries than max_entries, which is {@max_entries}"
  }
}

pub fn anything() -> Condition { Condition {} }

pub fn exactly(value: u64) -> Condition { between(value, value) }

// Accepts the values from low to high, including both.
pub fn between(low: u64, high: u64) -> Condition { any_of([Range { low, high }]) }

// Accepts the values in any of the ranges, which may overlap and be in any order.
pub fn any_of(take ranges: List<Range>) -> Condition { Condition { allowed: ranges } }

// Compiles rules over fields of the given widths. Where several rules match a key, the first wins.
// `spare_bits` is how many bits the matcher can compare beyond those of the fields.
//
// A few overlapping rules over many fields can need more entries than memory holds. Pass the
// matcher's capacity as `max_entries`, and the call fails before it builds more than that.
pub fn compile(
  widths: [Width],
  rules: [Rule],
  spare_bits: Size = 0,
  max_entries: Size = no_limit,
) -> Table fails RuleError | TooManyEntries {
  var goals = List<Goal>()
  for index, rule in rules {
    goals.push(Goal { rule: index, sets: value_sets(rule, index, widths), outcome: rule.outcome })
  }

  tags = choose_tags(goals, spare_bits)

  var draft = Draft.new(), shares = List<Share>()
  for goal in reverse goals {
    tagged = goal.using(tags)
    plan = shortest_plan(tagged, draft, tags)
    size = plan.size() else fail TooManyEntries { max_entries }
    if size > max_entries - draft.size { fail TooManyEntries { max_entries } }

    rows = plan.rows(tagged)
    shares.push(Share {
      entries: rows.size,
      blocking_entries: plan.blocking.size,
      plain_entries: plain_plan(goal).size(),
    })

    draft.put_in_front(rows)
  }

  encoder = entries.encoder_for(widths, tags)
  Table {
    entries: draft.rows().map(row => entries.entry_for(row, encoder)),
    encoder,
    shares: shares.reversed(),
  }
}

// Does what a matcher would: encodes the key, and returns the outcome of the first entry that
// matches. It tries the entries one at a time.
pub fn Table.lookup(self, key: [u64]) -> Int? fails KeyError {
  encoded = @encoder.encode(key)
  (try @entries.first_where(entry => entry.matches(encoded))).outcome
}
