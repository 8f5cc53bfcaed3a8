// Checks that rules between groups of addresses trim under the default `max_steps`, and compile in
// good time.

import rangemask {
  Condition, Rule, Table, TooManySteps, anything, between, compile, compile_trimmed,
  default_max_steps,
}
import tasks
import ../samples/conditions { one_of }
import ../samples/groups { pairs, services, widths }

// The table may be shorter than `entries`, or up to 1% longer.
data Case {
  name: Text,
  rules: List<Rule>,
  entries: Size,
  outcomes: List<(List<u64>, Int?)> = [],
  spare_bits: Size = 0,
  default_outcome: Int? = none,
}

fn uneven_group(number: Int) -> Condition {
  one_of(List.filled_by(2 + number % 11, n => {
    u64((16 * number + n + 1) * 2_654_435_761 % (1 << 24))
  }))
}

fn uneven_rules() -> List<Rule> {
  List.filled_by(200, n => {
    source = if n % 20 == 19 { anything() } else { uneven_group(2 * n) }
    Rule { conditions: [source, uneven_group(2 * n + 1), services()[n % 3]], outcome: n % 2 }
  })
}

fn Case.is_met_by(self, compiled: Table) -> Bool {
  compiled.entries.size <= @entries + @entries / 100
    and @outcomes.all(((key, outcome)) => compiled.lookup(key) == outcome)
}

fn Case.ending(self, max_steps: Size = default_max_steps) -> Text {
  trimmed = compile_trimmed(
    widths,
    @rules,
    @spare_bits,
    max_steps: max_steps,
    default_outcome: @default_outcome,
  ) catch TooManySteps(_) {
    return "refused"
  }

  is_right = @is_met_by(trimmed.table) and not trimmed.report.any(finding => finding.is_hidden())
  if is_right { "trimmed" } else { "wrong, with {trimmed.table.entries.size} entries" }
}

fn Case.ending_untrimmed(self, limit: Duration) -> Text {
  tasks.isolated(limits: tasks.Limits { cpu: :total(limit) }, () => {
    compiled = compile(widths, @rules)
    if @is_met_by(compiled) { "compiled" } else { "wrong, with {compiled.entries.size} entries" }
  }) catch e {
    "{e}"
  }
}

fn reports(name: Str, found: Str, expected: Str) -> Bool {
  Console.print("{name}: {found}")
  found == expected
}

fn main() -> u8 {
  first = Case {
    name: "200 pairs of 8",
    rules: pairs(200, 8),
    entries: 12_863,
    outcomes: [
      ([1, 4100, 22], 0),
      ([1_631_403, 1_635_502, 443], 1),
      ([1, 4100, 23], none),
      ([4100, 1, 80], none),
    ],
  }

  cases = [
    first,
    Case { name: "300 pairs of 8", rules: pairs(300, 8), entries: 19_263 },
    Case { name: "50 pairs of 20", rules: pairs(50, 20), entries: 20_021 },
    Case { name: "100 pairs of 20", rules: pairs(100, 20), entries: 40_021 },
    Case { name: "40 pairs of 50", rules: pairs(40, 50), entries: 98_568 },
    Case {
      name: "a default",
      rules: first.rules,
      entries: 6463,
      outcomes: [([1, 4100, 23], 0)],
      default_outcome: 0,
    },
    Case { name: "8 spare bits", rules: first.rules, entries: 12_408, spare_bits: 8 },
    Case { name: "high ports", rules: pairs(200, 8, between(1024, 65_535)), entries: 12_803 },
    Case { name: "uneven groups", rules: uneven_rules(), entries: 27_462 },
  ]

  var results = cases.map(case => reports(case.name, case.ending(), "trimmed"))
  results.push(reports("10 steps", first.ending(max_steps: 10), "refused"))

  longer = Case { ..first, name: "500 pairs of 8", rules: pairs(500, 8), entries: 42_500 }
  results.push(reports(longer.name, longer.ending_untrimmed(10s), "compiled"))
  if results.all(is_right => is_right) { 0 } else { 1 }
}
