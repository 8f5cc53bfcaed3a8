// Checks that a rule with a long list adds to the time that the other rules take, and doesn't
// multiply it, wherever it stands among them.

import random
import rangemask {
  Condition, Range, Rule, Table, Width, any_of, anything, between, compile, exactly,
}
import tasks
import ../samples/conditions { points }

// The fields are a source, a destination and a port.
const widths: List<Width> = [32, 32, 16]

// Together, the rules may take this many times what they take apart. Comparing each of the list's
// holes or entries with every other rule takes several times more.
const slowdown_limit = 10

const list_size = 5000

// `apart` is the time that the rules' parts take to compile by themselves.
data Part { name: Text, rules: List<Rule>, apart: Duration }

fn part(name: Str, take rules: List<Rule>) -> Part {
  start = Clock.monotonic()
  _ = compile(widths, rules)
  Part { name, rules, apart: Clock.monotonic() - start }
}

fn Part.before(self, later: Part) -> Part {
  Part {
    name: "{@name} before {later.name}",
    rules: @rules + later.rules,
    apart: @apart + later.apart,
  }
}

fn Part.amid(self, others: Part) -> Part {
  half = others.rules.size / 2
  Part {
    name: "{@name} amid {others.name}",
    rules: others.rules[..half] + @rules + others.rules[half..],
    apart: @apart + others.apart,
  }
}

// Returns ranges of one size, in random places.
fn ranges(edit rng: random.Rng, count: Size, size: u64) -> List<Range> {
  List.filled_by(count, _ => {
    low = u64(rng.below((1 << 32) - Int(size)))
    Range { low, high: low + size - 1 }
  })
}

fn from_source(take source: Condition, outcome: Int) -> Rule {
  Rule { conditions: [source, anything(), anything()], outcome }
}

fn to_destination(take destination: Condition, outcome: Int) -> Rule {
  Rule { conditions: [anything(), destination, anything()], outcome }
}

fn lists(edit rng: random.Rng) -> List<Part> {
  addresses = any_of(ranges(edit rng, list_size, 1))
  high_ports = Rule { conditions: [addresses, anything(), between(1024, 65_535)], outcome: 1 }
  [
    part("addresses", [from_source(addresses, 1)]),
    part("addresses that agree with the rest", [
      from_source(addresses, 1),
      from_source(anything(), 1),
    ]),
    part("addresses on high ports", [high_ports]),
    part("ranges", [from_source(any_of(ranges(edit rng, list_size, 1000)), 1)]),
    part("exclusions", [from_source(Condition { excluded: ranges(edit rng, list_size, 1) }, 1)]),
  ]
}

// Makes a rule for each of many destinations. Its source is drawn from a few.
fn hosts(edit rng: random.Rng, name: Str, sources: [Condition], port: Condition) -> Part {
  part(name, ranges(edit rng, 3000, 1).map(host => {
    source = sources[rng.below(sources.size)]
    Rule { conditions: [source, any_of([host]), port], outcome: rng.below(4) }
  }))
}

fn other_rules(edit rng: random.Rng) -> List<Part> {
  sources = part("sources", [from_source(any_of(ranges(edit rng, 1000, 100_000)), 2)])
  destinations = part("destinations", [to_destination(any_of(ranges(edit rng, 2000, 1)), 3)])
  services = part("services", ranges(edit rng, 1000, 1).map(host => {
    Rule { conditions: [anything(), any_of([host]), exactly(443)], outcome: rng.below(4) }
  }))

  not_ssh = anything().except(22, 22)
  singles = ranges(edit rng, 100, 1).map(source => any_of([source]))
  groups = List.filled_by(10, _ => any_of(ranges(edit rng, 10, 1)))
  [
    sources,
    destinations,
    services,
    sources.before(services),
    hosts(edit rng, "hosts with a closed port", [anything()], not_ssh),
    hosts(edit rng, "pairs of hosts", singles, not_ssh),
    hosts(edit rng, "hosts for half of the sources", [between(0, (1 << 31) - 1)], exactly(443)),
    hosts(
      edit rng,
      "hosts with a closed network",
      [anything().except(10 << 24, (11 << 24) - 1)],
      exactly(443),
    ),
    hosts(edit rng, "hosts for groups", groups, exactly(443)),
  ]
}

// Returns none if the rules take too long to compile.
fn table_within(limit: Duration, rules: [Rule]) -> Table? {
  tasks.isolated(limits: tasks.Limits { cpu: :total(limit) }, () => {
    compile(widths, rules)
  }) catch tasks.StopReport(_) {
    return none
  }
}

fn hosts_before_list() -> List<Rule> {
  hosts = List.filled_by(10_000, host => {
    Rule { conditions: [anything(), exactly(u64(host)), anything().except(22, 22)], outcome: 1 }
  })

  hosts + [from_source(points(100_000, 40_009, 1001), 2)]
}

fn is_right_for_hosts_before_list(compiled: Table) -> Bool {
  compiled.entries.size <= 260_000
    and compiled.lookup([1001, 5, 23]) == 1
    and compiled.lookup([1001, 5, 22]) == 2
    and compiled.lookup([1001, 10_000, 23]) == 2
    and compiled.lookup([1002, 5, 22]) is none
}

fn main() -> u8 {
  var rng = random.new(1), code: u8 = 0
  two_lists = [
    from_source(any_of(ranges(edit rng, 5000, 1)), 1),
    to_destination(any_of(ranges(edit rng, 5000, 1)), 2),
  ]

  if table_within(10s, two_lists)?.entries.size != 10_000 {
    Console.print("5,000 sources before 5,000 destinations: not 10,000 entries within 10 s")
    code = 1
  }

  if not (table_within(10s, hosts_before_list()) is some(compiled)
      and is_right_for_hosts_before_list(compiled)) {
    Console.print("10,000 hosts before 100,000 addresses: not the right table within 10 s")
    code = 1
  }

  all_others = other_rules(edit rng)
  for list in lists(edit rng) {
    for others in all_others {
      for both in [list.before(others), list.amid(others), others.before(list)] {
        if table_within(both.apart * slowdown_limit, both.rules) is none {
          Console.print("{both.name}: over {slowdown_limit} times the {both.apart.ms()} ms apart")
          code = 1
        }
      }
    }
  }

  code
}
