// Checks that the steps that trimming charges for rules between groups follow the work that they
// need: some for each entry, and a few each time that a rule is compared with one.

import rangemask { TooManySteps, compile, compile_trimmed }
import ../samples/groups

const steps_per_entry = 750_000
const steps_per_entry_per_rule = 3000

fn main() -> u8 {
  var code: u8 = 0
  for at, rules in groups.assorted() {
    entries = compile(groups.widths, rules).entries.size
    limit = entries * (steps_per_entry + steps_per_entry_per_rule * rules.size)
    _ = compile_trimmed(groups.widths, rules, max_steps: limit) catch TooManySteps(_) {
      Console.print("list {at}, of {rules.size} rules and {entries} entries: over {limit} steps")
      code = 1
    }
  }

  code
}
