// Checks that ordinary blocklists trim under the default `max_steps`.

import rangemask {
  Rule, TooManySteps, Trimmed, Width, anything, compile_trimmed, default_max_steps,
}
import ../samples/conditions { points }
import ../samples/firewall

// Returns none if the rules don't trim within `max_steps`.
fn trim(widths: [Width], rules: [Rule], max_steps: Size = default_max_steps) -> Trimmed? {
  compile_trimmed(widths, rules, max_steps: max_steps) catch TooManySteps(_) { return none }
}

fn trims_list_both_ways(count: Size, step: u64) -> Bool {
  list = points(count, step, 1001)
  rules = [
    Rule { conditions: [list, anything()], outcome: 1 },
    Rule { conditions: [anything(), list], outcome: 2 },
  ]

  is_right = trim([32, 32], rules) is some(result)
    and result.table.entries.size <= 2 * count
    and not result.report.any(finding => finding.is_hidden())
    and trim([32, 32], rules, max_steps: 10) is none

  Console.print("{count} sources and destinations: {if is_right { "trimmed" } else { "wrong" }}")
  is_right
}

fn trims_list_before_firewall() -> Bool {
  sorted = firewall.narrowest_first(firewall.rules(10_000))
  conditions = [points(20_000, 200_003, 1001)] + List.filled(4, anything())
  found = trim(firewall.widths, [Rule { conditions, outcome: 0 }] + sorted)
  hidden = found.map(result => result.report.count(finding => finding.is_hidden()))
  Console.print(
    "a list before a sorted firewall: {hidden.map(count => "{count} hidden") else "refused"}"
  )
  hidden == 149
}

fn main() -> u8 {
  results = [
    trims_list_both_ways(20_000, 200_003),
    trims_list_both_ways(50_000, 80_021),
    trims_list_before_firewall(),
  ]
  if results.all(is_right => is_right) { 0 } else { 1 }
}
