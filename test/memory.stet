// Checks that `max_entries` guards memory: rules that need a huge table have to be refused before
// much of it is built.

import rangemask { Rule, TooManyEntries, Width, anything, compile, exactly }
import tasks
import ../samples/conditions { except_points, points }

// Listing rows before they're counted, or keeping every measured row, takes well over this.
const memory_limit = 32 << 20

data Case { name: Text, widths: List<Width>, rules: List<Rule>, spare_bits: Size }

// Blocking any one of the first rule's holes repeats all of the later rules.
fn costly_holes(hole_count: Size, later_count: Size, spare_bits: Size) -> Case {
  holes = except_points(hole_count, 1000, 1)
  first = Rule { conditions: [holes, holes, anything()], outcome: -1 }
  later = List.filled_by(later_count, n => {
    Rule { conditions: [anything(), anything(), exactly(u64(n))], outcome: n }
  })

  Case { name: "costly holes", widths: [32, 32, 16], rules: [first] + later, spare_bits }
}

// Each hole takes one entry, but that entry has a thousand columns.
fn many_fields(hole_count: Size, spare_bits: Size) -> Case {
  rule = Rule { conditions: List.filled(1000, except_points(hole_count, 1000, 1)), outcome: 0 }
  Case { name: "many fields", widths: List.filled(1000, 32), rules: [rule], spare_bits }
}

// No two rules overlap, and each takes about 150 entries.
fn many_costly_rules(spare_bits: Size) -> Case {
  group = points(16, 1000, 0)
  rules = List.filled_by(2000, n => {
    Rule { conditions: [exactly(u64(n)), group, group], outcome: n }
  })

  Case { name: "many costly rules", widths: [32, 32, 32], rules, spare_bits }
}

fn ending(case: Case) -> Text {
  tasks.isolated(limits: tasks.Limits { memory: memory_limit }, () => {
    _ = compile(
      case.widths,
      case.rules,
      case.spare_bits,
      max_entries: 10_000,
    ) catch TooManyEntries(_) {
      return "refused"
    }

    "compiled"
  }) catch e {
    "{e}"
  }
}

fn main() -> u8 {
  // With a spare bit, the rules are first measured, to choose a tag.
  cases = [
    costly_holes(4000, 6000, 0),
    costly_holes(1000, 1500, 1),
    many_fields(20, 0),
    many_fields(20, 1),
    many_fields(15, 1),  // Narrow entries would be measured in full at this count.
    many_costly_rules(0),
    many_costly_rules(1),
  ]
  var code: u8 = 0
  for case in cases {
    found = ending(case)
    Console.print("{case.name}, with {case.spare_bits.with_noun("spare bit")}: {found}")
    if found != "refused" { code = 1 }
  }

  code
}
