// Draws random conditions and rules for the other tests.

import random
import ./rangemask { Condition, Range, Rule, Width, any_of, anything, exactly }
import ./samples/conditions { rule }

pub const small_layouts: List<List<Width>> = [[7], [4, 4], [1, 5, 2], [3, 3, 3]]

fn random_range(edit rng: random.Rng, width: Width) -> Range {
  a = u64(rng.below(1 << width))
  b = u64(rng.below(1 << width))
  Range { low: min(a, b), high: max(a, b) }
}

pub fn random_condition(edit rng: random.Rng, width: Width) -> Condition {
  range = random_range(edit rng, width)
  match rng.below(7) {
    0 => anything()
    1 => exactly(range.low)
    2 => anything().except(range.high, range.high)
    3 => any_of([range, random_range(edit rng, width)])
    4 => Condition { allowed: [range], excluded: [random_range(edit rng, width)] }
    else => any_of([range])
  }
}

// Few outcomes and small fields make rules overlap, agree and share their conditions.
pub fn random_rules(edit rng: random.Rng, widths: [Width]) -> List<Rule> {
  List.filled_by(rng.below(7), _ => {
    rule(widths.map(width => random_condition(edit rng, width)), rng.below(3))
  })
}

// Values that are near the ends of a field, or near a power of two.
pub fn awkward_value(edit rng: random.Rng, width: Width) -> u64 {
  value = (u64(rng.below(8)) <<% rng.below(64)) +% u64(rng.below(3)) -% 1
  (if rng.below(2) == 0 { value } else { ~value }) & (u64.max_value() >> (64 - width))
}

fn awkward_range(edit rng: random.Rng, width: Width) -> Range {
  ends = List.filled_by(2, _ => {
    if rng.below(3) == 0 { rng.next() >> (64 - width) } else { awkward_value(edit rng, width) }
  })

  Range { low: min(ends[0], ends[1]), high: max(ends[0], ends[1]) }
}

pub fn awkward_condition(edit rng: random.Rng, width: Width) -> Condition {
  allowed = List.filled_by(rng.below(3), _ => awkward_range(edit rng, width))
  Condition {
    allowed: if allowed.is_empty() { none } else { allowed },
    excluded: List.filled_by(rng.below(3), _ => awkward_range(edit rng, width)),
  }
}
