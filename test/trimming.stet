// Checks that the default `max_steps` lets large firewalls trim within a minute, and that a lower
// one stops contrived rules within the time and memory that README.md gives for it.

import rangemask {
  Rule, TooManySteps, Width, any_of, anything, between, compile_trimmed, default_max_steps, exactly,
}
import tasks
import ../samples/conditions { evenly_spaced, except_points }
import ../samples/firewall
import ../samples/nested

data Case { name: Text, widths: List<Width>, rules: List<Rule>, default_outcome: Int? = none }

// This allows about 1.5 s and 20 MB. The time limit leaves room for a slow machine.
const few_steps = default_max_steps / 100
const small_limits = tasks.Limits { cpu: :total(10s), memory: 32 << 20 }
const large_limits = tasks.Limits { cpu: :total(60s), memory: 512 << 20 }

// The last rule is hidden, since 14 fields can't all have different values out of 13. The search
// can only find that out by trying them.
fn pigeonholes() -> Case {
  var rules = List<Rule>()
  for a in 0..14 {
    for b in 0..a {
      for value in u64(0)..13 {
        conditions =
          List.filled_by(14, at => if at == a or at == b { exactly(value) } else { anything() })
        rules.push(Rule { conditions, outcome: 1 })
      }
    }
  }

  rules.push(Rule { conditions: List.filled(14, between(0, 12)), outcome: 2 })
  Case { name: "pigeonholes", widths: List.filled(14, 4), rules }
}

// There are few entries, but each hole is compared with every later rule while they're planned.
fn slow_to_plan() -> Case {
  list = except_points(1000, 1000, 1)
  lists = List.filled_by(100, n => {
    Rule { conditions: [list, exactly(u64(n)), anything()], outcome: 1 }
  })

  later = List.filled_by(3000, n => {
    Rule { conditions: [anything(), between(0, 255), exactly(u64(n))], outcome: 0 }
  })

  default = Rule { conditions: [anything(), anything(), anything()], outcome: 0 }
  Case {
    name: "rules that are slow to plan",
    widths: [32, 16, 16],
    rules: lists + later + [default],
  }
}

// Each of the first rules is planned in 60 pieces, and the later rules run through all of its
// holes.
fn slow_to_divide() -> Case {
  values = evenly_spaced(60, 1000, 0)
  wide = between(12_345_678_901, u64.max_value() - 987_654_321_986)
  divided = List.filled_by(1000, n => {
    Rule { conditions: [any_of(values), wide, exactly(u64(n)), anything()], outcome: 1 }
  })

  later = List.filled_by(3000, n => {
    Rule {
      conditions: [any_of([values[n % 60]]), anything(), anything(), exactly(u64(n))],
      outcome: n,
    }
  })

  Case { name: "rules that are slow to divide", widths: [16, 64, 16, 16], rules: divided + later }
}

fn ending(case: Case, spare_bits: Size, max_steps: Size, limits: tasks.Limits) -> Text {
  tasks.isolated(limits: limits, () => {
    trimmed = compile_trimmed(
      case.widths,
      case.rules,
      spare_bits,
      max_steps: max_steps,
      default_outcome: case.default_outcome,
    ) catch TooManySteps(_) {
      return "refused"
    }

    hidden = trimmed.report.count(finding => finding.is_hidden())
    if hidden > case.rules.size / 2 {
      "most hidden"
    } else if hidden < case.rules.size / 10 {
      "few hidden"
    } else {
      "{hidden} hidden"
    }
  }) catch e {
    "{e}"
  }
}

fn is_as_expected(case: Case, spare_bits: Size, expected: Str) -> Bool {
  found = if expected == "refused" {
    ending(case, spare_bits, few_steps, small_limits)
  } else {
    ending(case, spare_bits, default_max_steps, large_limits)
  }

  Console.print("{case.name}, with {spare_bits.with_noun("spare bit")}: {found}")
  found == expected
}

fn main() -> u8 {
  made = Case { name: "a firewall", widths: firewall.widths, rules: firewall.rules(10_000) }
  sorted = Case { ..made, name: "a sorted firewall", rules: firewall.narrowest_first(made.rules) }
  with_default = Case { ..sorted, name: "a sorted firewall and a default", default_outcome: 0 }
  nested_rules = Case { name: "nested rules", widths: nested.widths, rules: nested.rules() }
  results = [
    is_as_expected(made, 16, "most hidden"),
    is_as_expected(sorted, 0, "few hidden"),
    is_as_expected(sorted, 16, "few hidden"),
    is_as_expected(with_default, 0, "few hidden"),
    is_as_expected(pigeonholes(), 0, "refused"),
    is_as_expected(nested_rules, 0, "refused"),
    is_as_expected(nested_rules, 1, "refused"),
    is_as_expected(slow_to_plan(), 0, "refused"),
    is_as_expected(slow_to_divide(), 0, "refused"),
  ]

  if results.all(is_right => is_right) { 0 } else { 1 }
}
