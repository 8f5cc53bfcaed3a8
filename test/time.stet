// Checks that a rule with a long list adds to the time that the later rules take, and doesn't
// multiply it.

import random
import rangemask {
  Condition, Range, Rule, Table, Width, any_of, anything, between, compile, exactly,
}
import tasks

// The fields are a source, a destination and a port.
const widths: List<Width> = [32, 32, 16]

// Together, the rules may take this many times what they take apart. Comparing each of the list's
// gaps with every later entry takes several times more.
const slowdown_limit = 10

const list_size = 2000

// `apart` is the time that the rules' parts take to compile by themselves.
data Part { name: Text, rules: List<Rule>, apart: Duration }

fn part(name: Str, take rules: List<Rule>) -> Part {
  start = Clock.monotonic()
  _ = compile(widths, rules)
  Part { name, rules, apart: Clock.monotonic() - start }
}

fn Part.before(self, later: Part) -> Part {
  Part {
    name: "{@name} before {later.name}",
    rules: @rules + later.rules,
    apart: @apart + later.apart,
  }
}

// Returns ranges of one size, in random places.
fn ranges(edit rng: random.Rng, count: Size, size: u64) -> List<Range> {
  List.filled_by(count, _ => {
    low = u64(rng.below((1 << 32) - Int(size)))
    Range { low, high: low + size - 1 }
  })
}

fn from_source(take source: Condition, outcome: Int) -> Rule {
  Rule { conditions: [source, anything(), anything()], outcome }
}

fn to_destination(take destination: Condition, outcome: Int) -> Rule {
  Rule { conditions: [anything(), destination, anything()], outcome }
}

fn lists(edit rng: random.Rng) -> List<Part> {
  addresses = any_of(ranges(edit rng, list_size, 1))
  high_ports = Rule { conditions: [addresses, anything(), between(1024, 65_535)], outcome: 1 }
  [
    part("addresses", [from_source(addresses, 1)]),
    part("addresses on high ports", [high_ports]),
    part("ranges", [from_source(any_of(ranges(edit rng, list_size, 1000)), 1)]),
    part("exclusions", [from_source(Condition { excluded: ranges(edit rng, list_size, 1) }, 1)]),
  ]
}

fn later_rules(edit rng: random.Rng) -> List<Part> {
  sources = part("sources", [from_source(any_of(ranges(edit rng, 1000, 100_000)), 2)])
  destinations = part("destinations", [to_destination(any_of(ranges(edit rng, 2000, 1)), 3)])
  services = part("services", ranges(edit rng, 1000, 1).map(host => {
    Rule { conditions: [anything(), any_of([host]), exactly(443)], outcome: rng.below(4) }
  }))

  [sources, destinations, services, sources.before(services)]
}

// Returns none if the rules take too long to compile.
fn table_within(limit: Duration, rules: [Rule]) -> Table? {
  tasks.isolated(limits: tasks.Limits { cpu: :total(limit) }, () => {
    compile(widths, rules)
  }) catch tasks.StopReport(_) {
    return none
  }
}

fn hosts_before_list() -> List<Rule> {
  hosts = List.filled_by(10_000, host => {
    Rule { conditions: [anything(), exactly(u64(host)), anything().except(22, 22)], outcome: 1 }
  })

  addresses = List.filled_by(100_000, n => 1001 + u64(n) * 40_009)
  hosts + [from_source(any_of(addresses.map(value => Range { low: value, high: value })), 2)]
}

fn is_right_for_hosts_before_list(compiled: Table) -> Bool {
  compiled.entries.size <= 260_000
    and compiled.lookup([1001, 5, 23]) == 1
    and compiled.lookup([1001, 5, 22]) == 2
    and compiled.lookup([1001, 10_000, 23]) == 2
    and compiled.lookup([1002, 5, 22]) is none
}

fn main() -> u8 {
  var rng = random.new(1), code: u8 = 0
  two_lists = [
    from_source(any_of(ranges(edit rng, 5000, 1)), 1),
    to_destination(any_of(ranges(edit rng, 5000, 1)), 2),
  ]

  if table_within(10s, two_lists)?.entries.size != 10_000 {
    Console.print("5,000 sources before 5,000 destinations: not 10,000 entries within 10 s")
    code = 1
  }

  if not (table_within(10s, hosts_before_list()) is some(compiled)
      and is_right_for_hosts_before_list(compiled)) {
    Console.print("10,000 hosts before 100,000 addresses: not the right table within 10 s")
    code = 1
  }

  all_later = later_rules(edit rng)
  for list in lists(edit rng) {
    for later in all_later {
      both = list.before(later)
      if table_within(both.apart * slowdown_limit, both.rules) is none {
        Console.print("{both.name}: over {slowdown_limit} times the {both.apart.ms()} ms apart")
        code = 1
      }
    }
  }

  code
}
