// Makes up rules from one group of addresses to another, on a few ports.

import rangemask { Condition, Range, Rule, Width, any_of }

// The fields are a source, a destination and a port.
pub const widths: List<Width> = [32, 32, 16]

pub fn one_of(values: [Int]) -> Condition {
  any_of(values.map(value => Range { low: u64(value), high: u64(value) }))
}

// Every group's addresses lie in the gaps of every other's.
fn group(number: Int, size: Size) -> Condition {
  one_of(List.filled_by(size, n => 1 + 4099 * number + 1_000_003 * n))
}

// No two of these rules match the same key.
pub fn pairs(count: Size, size: Size, ports: Condition = one_of([22, 80, 443])) -> List<Rule> {
  List.filled_by(count, n => {
    Rule { conditions: [group(2 * n, size), group(2 * n + 1, size), ports], outcome: n % 2 }
  })
}

pub fn services() -> List<Condition> {
  [
    one_of([22, 80, 443]),
    one_of([53, 123, 8080]),
    any_of([Range { low: 137, high: 139 }, Range { low: 49_152, high: 65_535 }]),
  ]
}
