// Compiles prioritized rules with integer ranges and exclusions into ordered value-and-mask
// entries, for a matcher that can only test whether certain bits have certain values.

pub module

import ./rules
import ./values

pub type Width = rules.Width
pub type Range = values.Range
pub type Condition = rules.Condition
pub type Rule = rules.Rule
pub type RuleError = rules.RuleError

pub fn anything() -> Condition { Condition {} }

pub fn exactly(value: u64) -> Condition { between(value, value) }

// Accepts the values from low to high, including both.
pub fn between(low: u64, high: u64) -> Condition { any_of([Range { low, high }]) }

// Accepts the values in any of the ranges, which may overlap and be in any order.
pub fn any_of(take ranges: List<Range>) -> Condition { Condition { allowed: ranges } }
