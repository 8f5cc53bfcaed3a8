// Compiles a made-up firewall, and prints the table's size and the time taken.
// Its arguments are the number of rules and the number of spare bits.

import random
import rangemask { Condition, Rule, anything, between, compile, exactly }

// A network from one of 64 sites, so that rules overlap as they do in real lists.
fn address(edit rng: random.Rng) -> Condition {
  if rng.below(10) == 0 { return anything() }
  size = u64(1) << [0, 0, 8, 8, 12, 16][rng.below(6)]
  low = (u64(rng.below(64)) << 24 | u64(rng.below(1 << 18))).round_down(size)
  if size >= 1 << 12 and rng.below(4) == 0 {
    return between(low, low + size - 1).except(low + 256, low + 511)
  }

  between(low, low + size - 1)
}

fn port(edit rng: random.Rng) -> Condition {
  low = u64(1 + rng.below(60) * 1000)
  match rng.below(10) {
    0..=3 => anything()
    4..=5 => exactly(u64(rng.below(1024)))
    6 => between(1024, 65_535)
    7 => anything().except(22, 22)
    else => between(low, low + u64(rng.below(5) * 1000 + 99))
  }
}

fn main() -> u8 {
  [rule_count, spare_bits] = Env.args().filter_map(arg => Size.of(try arg.to_int())) else {
    Log.line("usage: bench RULES SPARE_BITS")
    return 2
  }

  var rng = random.new(1), rules = List<Rule>()
  for _ in 0..rule_count {
    protocol = exactly([u64(6), 17][rng.below(2)])
    conditions = [address(edit rng), address(edit rng), port(edit rng), port(edit rng), protocol]
    rules.push(Rule { conditions, outcome: rng.below(4) })
  }

  start = Clock.monotonic()
  compiled = compile([32, 32, 16, 16, 8], rules, spare_bits)
  taken = Clock.monotonic() - start
  plain = compiled.shares.sum(share => share.plain_entries else panic("five fields can't overflow"))
  Console.print("{compiled.entries.size} entries in place of {plain}, in {taken.ms()} ms")
  0
}
