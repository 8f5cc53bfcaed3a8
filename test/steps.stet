// Checks that a long list adds to the steps that trimming charges for other rules, and doesn't
// multiply them, so that `max_steps` doesn't refuse rules that are quick to trim.

import rangemask {
  Condition, Rule, TooManySteps, Width, any_of, anything, between, compile_trimmed, exactly,
}
import ../samples/conditions { evenly_spaced }

// The fields are a source, a destination and a port.
const widths: List<Width> = [32, 32, 16]

const count = 3000

// Together, the rules may be charged this many times what they are apart.
const markup_limit = 4

// `steps` is enough to trim the rules by themselves, and less than twice what they need.
data Part { name: Text, rules: List<Rule>, steps: Size }

fn trims_within(max_steps: Size, rules: [Rule]) -> Bool {
  _ = compile_trimmed(widths, rules, max_steps: max_steps) catch TooManySteps(_) { return false }
  true
}

fn part(name: Str, take rules: List<Rule>) -> Part {
  var steps: Size = 1_000_000
  while not trims_within(steps, rules) { steps *= 2 }
  Part { name, rules, steps }
}

fn list(name: Str, source: Condition, port: Condition) -> Part {
  part(name, [Rule { conditions: [source, anything(), port], outcome: -1 }])
}

fn hosts(name: Str, port: Condition) -> Part {
  part(name, List.filled_by(count, host => {
    Rule { conditions: [anything(), exactly(u64(host)), port], outcome: host % 4 }
  }))
}

fn trim_together(first: Part, second: Part) -> Bool {
  limit = markup_limit * (first.steps + second.steps)
  is_trimmed = trims_within(limit, first.rules + second.rules)
  if not is_trimmed {
    Console.print("{first.name} before {second.name}: over {limit} steps")
  }

  is_trimmed
}

fn main() -> u8 {
  addresses = evenly_spaced(count, 1_000_003, 1001)
  lists = [
    list("addresses", any_of(addresses), anything()),
    list("addresses on high ports", any_of(addresses), between(1024, 65_535)),
    list("ranges", any_of(evenly_spaced(count, 1_000_003, 1001, size: 100)), anything()),
    list("exclusions", Condition { excluded: addresses }, exactly(80)),
  ]

  all_others = [
    part("destinations", [
      Rule { conditions: [anything(), any_of(addresses), anything()], outcome: 1 },
    ]),
    hosts("services", exactly(443)),
    hosts("hosts with a closed port", anything().except(22, 22)),
  ]

  var code: u8 = 0
  for one in lists {
    for others in all_others {
      if not trim_together(one, others) { code = 1 }
      if not trim_together(others, one) { code = 1 }
    }
  }

  code
}
