// Checks that a long list of addresses doesn't multiply the time that the later rules take.

import random
import rangemask { Condition, Range, Rule, any_of, anything, compile }
import tasks

const cpu_limit = 10s

fn addresses(edit rng: random.Rng, count: Size) -> Condition {
  any_of(List.filled_by(count, _ => {
    address = u64(rng.below(1 << 32))
    Range { low: address, high: address }
  }))
}

fn ending(rules: [Rule]) -> Text {
  tasks.isolated(limits: tasks.Limits { cpu: :total(cpu_limit) }, () => {
    "{compile([32, 32], rules).entries.size} entries"
  }) catch e {
    "{e}"
  }
}

fn main() -> u8 {
  var rng = random.new(1)
  rules = [
    Rule { conditions: [addresses(edit rng, 5000), anything()], outcome: 1 },
    Rule { conditions: [anything(), addresses(edit rng, 5000)], outcome: 2 },
  ]

  found = ending(rules)
  Console.print("5,000 sources, and then 5,000 destinations: {found}")
  if found == "10000 entries" { 0 } else { 1 }
}
