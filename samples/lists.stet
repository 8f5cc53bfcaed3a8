// Rules with a long list, and other rules to put beside them, for the tests that a list adds to the
// others' cost and doesn't multiply it.

import rangemask { Condition, Range, Rule, Width, any_of, anything, between, exactly }
import ./conditions { rule }

// The fields are a source, a destination and a port.
pub const widths: List<Width> = [32, 32, 16]

pub const all_but_ssh = anything().except(22, 22)

pub data Part { name: Text, rules: List<Rule> }

pub fn Part.before(self, later: Part) -> Part {
  Part { name: "{@name} before {later.name}", rules: @rules + later.rules }
}

pub fn Part.amid(self, others: Part) -> Part {
  half = others.rules.size / 2
  Part {
    name: "{@name} amid {others.name}",
    rules: others.rules[..half] + @rules + others.rules[half..],
  }
}

pub fn from_sources(
  name: Str,
  take sources: Condition,
  outcome: Int,
  port: Condition = anything(),
) -> Part {
  Part { name, rules: [rule([sources, anything(), port], outcome)] }
}

pub fn to_destinations(addresses: [Range], outcome: Int) -> Part {
  Part { name: "destinations", rules: [rule([anything(), any_of(addresses), anything()], outcome)] }
}

// Returns four kinds of list, each as one rule for its sources.
pub fn long_lists(
  addresses: [Range],
  ranges: [Range],
  excluded: [Range],
  outcome: Int,
  port_of_exclusions: Condition = anything(),
) -> List<Part> {
  [
    from_sources("addresses", any_of(addresses), outcome),
    from_sources("addresses on high ports", any_of(addresses), outcome, between(1024, 65_535)),
    from_sources("ranges", any_of(ranges), outcome),
    from_sources("exclusions", Condition { excluded }, outcome, port_of_exclusions),
  ]
}

// Makes a rule for each destination from 0 up.
pub fn numbered_hosts(name: Str, count: Size, port: Condition, outcome_of: fn(Int) -> Int) -> Part {
  Part {
    name,
    rules: List.filled_by(count, n => rule([anything(), exactly(u64(n)), port], outcome_of(n))),
  }
}
