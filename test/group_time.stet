// Checks that a rule between groups only goes through the entries after it a few times, if those
// are for the same ports, however their addresses lie among its own.

import random
import rangemask { Rule, compile }
import ../samples/groups

// The rules may take this many times what it takes to compile each by itself, and to look up a key
// in their table for each.
const slowdown_limit = 35

// Other programs can slow a run down, so a list gets this many.
const attempts = 3

fn slowdown(rules: [Rule]) -> Int {
  start = Clock.monotonic()
  compiled = compile(groups.widths, rules)
  middle = Clock.monotonic()
  for rule in rules {
    _ = compile(groups.widths, [rule])
    _ = compiled.lookup([(1 << 32) - 1, (1 << 32) - 1, 22])
  }

  (middle - start).micros() / max((Clock.monotonic() - middle).micros(), 1)
}

fn is_quick(rules: [Rule]) -> Bool {
  for _ in 0..attempts {
    found = slowdown(rules)
    Console.print("{rules.size} rules: {found} times as long")
    if found <= slowdown_limit { return true }
  }

  false
}

fn main() -> u8 {
  var rng = random.new(2), code: u8 = 0
  for ports in groups.all_ports() {
    for (count, size) in [(400, 8), (200, 12)] {
      if not is_quick(groups.drawn(edit rng, count, size, [ports])) { code = 1 }
    }
  }

  code
}
