// Makes up rules from one group of addresses to another, on a few ports.

import random
import rangemask { Condition, Range, Rule, Width, any_of, anything, between }
import ./conditions { evenly_spaced, one_of }

// The fields are a source, a destination and a port.
pub const widths: List<Width> = [32, 32, 16]

pub fn even_addresses(size: Size, first: u64) -> List<Range> {
  evenly_spaced(size, 1_000_003, first)
}

// Every group's addresses lie in the holes of every other's.
fn even_group(number: Int, size: Size) -> Condition {
  any_of(even_addresses(size, u64(1 + 4099 * number)))
}

fn scattered_group(edit rng: random.Rng, size: Size, space: Int) -> Condition {
  one_of(List.filled_by(size, _ => u64(rng.below(space))))
}

// No two of these rules match the same key.
pub fn pairs(count: Size, size: Size, ports: Condition = one_of([22, 80, 443])) -> List<Rule> {
  List.filled_by(count, n => {
    Rule {
      conditions: [even_group(2 * n, size), even_group(2 * n + 1, size), ports],
      outcome: n % 2,
    }
  })
}

// Each rule has two groups of random addresses, and one of the services.
pub fn scattered_pairs(count: Size, size: Size) -> List<Rule> {
  var rng = random.new(1)
  List.filled_by(count, n => {
    ends = List.filled_by(2, _ => scattered_group(edit rng, size, 1 << 32))
    Rule { conditions: ends + [services()[n % 3]], outcome: n % 2 }
  })
}

pub fn services() -> List<Condition> {
  [
    one_of([22, 80, 443]),
    one_of([53, 123, 8080]),
    any_of([Range { low: 137, high: 139 }, Range { low: 49_152, high: 65_535 }]),
  ]
}

pub fn all_ports() -> List<Condition> { services() + [between(1024, 65_535)] }

// Returns lists of rules between groups of many sizes. Each has tens of thousands of entries.
pub fn assorted() -> List<List<Rule>> {
  var rng = random.new(1), lists = List<List<Rule>>()
  for _ in 0..2 {
    for (count, size) in [(250, 5), (250, 8), (110, 12), (40, 20), (8, 50)] {
      lists.push(drawn(edit rng, count, size, all_ports()))
    }
  }

  lists
}

// The groups may be evenly spaced or scattered. The rules may share them, or their ports or
// outcome, and may end with one for anything.
pub fn drawn(
  edit rng: random.Rng,
  count: Size,
  size: Size,
  port_choices: [Condition],
) -> List<Rule> {
  is_even = rng.below(2) == 0
  space = 1 << (20 + rng.below(13))
  groups = List.filled_by(2 * count, number => {
    if is_even { even_group(number, size) } else { scattered_group(edit rng, size, space) }
  })

  is_shared = rng.below(3) == 0
  ports = port_choices[..1 + rng.below(port_choices.size)]
  outcome_count = 1 + rng.below(3)
  var rules = List.filled_by(count, n => {
    ends =
      List.filled_by(2, side => groups[if is_shared { rng.below(count) } else { 2 * n + side }])
    Rule { conditions: ends + [ports[rng.below(ports.size)]], outcome: rng.below(outcome_count) }
  })

  if rng.below(3) == 0 {
    rules.push(Rule { conditions: List.filled(3, anything()), outcome: -1 })
  }

  rules
}
