// Short ways to write rules and conditions, for the tests and the benchmark.

import rangemask { Condition, Range, Rule, any_of }

pub fn rule(take conditions: List<Condition>, outcome: Int) -> Rule { Rule { conditions, outcome } }

pub fn single_values(values: [u64]) -> List<Range> {
  values.map(value => Range { low: value, high: value })
}

pub fn one_of(values: [u64]) -> Condition { any_of(single_values(values)) }

// Returns `count` ranges of `size` values each, which start `step` apart.
pub fn evenly_spaced(count: Size, step: u64, first: u64, size: u64 = 1) -> List<Range> {
  List.filled_by(count, n => {
    low = first + u64(n) * step
    Range { low, high: low + size - 1 }
  })
}

// Accepts just these evenly spaced values.
pub fn points(count: Size, step: u64, first: u64) -> Condition {
  any_of(evenly_spaced(count, step, first))
}

// Accepts all but these evenly spaced values.
pub fn except_points(count: Size, step: u64, first: u64) -> Condition {
  Condition { excluded: evenly_spaced(count, step, first) }
}
