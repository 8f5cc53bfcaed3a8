// Makes up a firewall, whose fields are two addresses, two ports and a protocol.

import random
import rangemask { Condition, Rule, Width, anything, between, exactly }

pub const widths: List<Width> = [32, 32, 16, 16, 8]

// A network from one of 64 sites, so that rules overlap as they do in real lists.
fn address(edit rng: random.Rng) -> Condition {
  if rng.below(10) == 0 { return anything() }
  size = u64(1) << [0, 0, 8, 8, 12, 16][rng.below(6)]
  low = (u64(rng.below(64)) << 24 | u64(rng.below(1 << 18))).round_down(size)
  if size >= 1 << 12 and rng.below(4) == 0 {
    return between(low, low + size - 1).except(low + 256, low + 511)
  }

  between(low, low + size - 1)
}

fn port(edit rng: random.Rng) -> Condition {
  low = u64(1 + rng.below(60) * 1000)
  match rng.below(10) {
    0..=3 => anything()
    4..=5 => exactly(u64(rng.below(1024)))
    6 => between(1024, 65_535)
    7 => anything().except(22, 22)
    else => between(low, low + u64(rng.below(5) * 1000 + 99))
  }
}

pub fn rules(count: Size) -> List<Rule> {
  var rng = random.new(1)
  List.filled_by(count, _ => {
    protocol = exactly([u64(6), 17][rng.below(2)])
    conditions = [address(edit rng), address(edit rng), port(edit rng), port(edit rng), protocol]
    Rule { conditions, outcome: rng.below(4) }
  })
}

// Puts the rules that name the most addresses first. As they're made, a rule for any source and any
// destination soon comes up, and hides most of the rest.
pub fn narrowest_first(firewall: [Rule]) -> List<Rule> {
  firewall.sorted_by(rule => rule.conditions[..2].count(each => each.allowed is none))
}
