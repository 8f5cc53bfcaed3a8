// Checks that a rule with a long list adds to the time that the other rules take, and doesn't
// multiply it, wherever it stands among them.

import random
import rangemask { Condition, Range, Table, any_of, anything, between, compile, exactly }
import tasks
import ../samples/conditions { points, rule }
import ../samples/lists {
  Part, all_but_ssh, from_sources, long_lists, numbered_hosts, to_destinations, widths,
}

// Together, the rules may take this many times what they take apart. Comparing each of the list's
// holes or entries with every other rule takes several times more.
const slowdown_limit = 10

const list_size = 5000

// Some rules, and the time that they take to compile without the others.
data Timed { part: Part, apart: Duration }

fn timed(take part: Part) -> Timed {
  start = Clock.monotonic()
  _ = compile(widths, part.rules)
  Timed { part, apart: Clock.monotonic() - start }
}

// Returns ranges of one size, in random places.
fn scattered(edit rng: random.Rng, count: Size, size: u64) -> List<Range> {
  List.filled_by(count, _ => {
    low = u64(rng.below((1 << 32) - Int(size)))
    Range { low, high: low + size - 1 }
  })
}

fn timed_lists(edit rng: random.Rng) -> List<Timed> {
  addresses = scattered(edit rng, list_size, 1)
  ranges = scattered(edit rng, list_size, 1000)
  excluded = scattered(edit rng, list_size, 1)
  agreeing = from_sources("addresses", any_of(addresses), 1)
    .before(from_sources("a rule that agrees with them", anything(), 1))

  (long_lists(addresses, ranges, excluded, 1) + [agreeing]).map(part => timed(part))
}

// Makes a rule for each of many destinations. Its source is drawn from a few.
fn hosts(edit rng: random.Rng, name: Str, sources: [Condition], port: Condition) -> Timed {
  rules = scattered(edit rng, 3000, 1).map(host => {
    source = sources[rng.below(sources.size)]
    rule([source, any_of([host]), port], rng.below(4))
  })

  timed(Part { name, rules })
}

fn timed_others(edit rng: random.Rng) -> List<Timed> {
  sources = timed(from_sources("sources", any_of(scattered(edit rng, 1000, 100_000)), 2))
  destinations = timed(to_destinations(scattered(edit rng, 2000, 1), 3))
  service_rules = scattered(edit rng, 1000, 1).map(host => {
    rule([anything(), any_of([host]), exactly(443)], rng.below(4))
  })

  services = timed(Part { name: "services", rules: service_rules })
  singles = scattered(edit rng, 100, 1).map(source => any_of([source]))
  groups = List.filled_by(10, _ => any_of(scattered(edit rng, 10, 1)))
  outside = anything().except(10 << 24, (11 << 24) - 1)
  [
    sources,
    destinations,
    services,
    Timed { part: sources.part.before(services.part), apart: sources.apart + services.apart },
    hosts(edit rng, "hosts with a closed port", [anything()], all_but_ssh),
    hosts(edit rng, "pairs of hosts", singles, all_but_ssh),
    hosts(edit rng, "hosts for half of the sources", [between(0, (1 << 31) - 1)], exactly(443)),
    hosts(edit rng, "hosts with a closed network", [outside], exactly(443)),
    hosts(edit rng, "hosts for groups", groups, exactly(443)),
  ]
}

// Returns none if the rules take too long to compile.
fn table_within(limit: Duration, part: Part) -> Table? {
  tasks.isolated(limits: tasks.Limits { cpu: :total(limit) }, () => {
    compile(widths, part.rules)
  }) catch tasks.StopReport(_) {
    return none
  }
}

fn hosts_before_list() -> Part {
  numbered_hosts("hosts", 10_000, all_but_ssh, _ => 1)
    .before(from_sources("addresses", points(100_000, 40_009, 1001), 2))
}

fn is_right_for_hosts_before_list(compiled: Table) -> Bool {
  compiled.entries.size <= 260_000
    and compiled.lookup([1001, 5, 23]) == 1
    and compiled.lookup([1001, 5, 22]) == 2
    and compiled.lookup([1001, 10_000, 23]) == 2
    and compiled.lookup([1002, 5, 22]) is none
}

fn main() -> u8 {
  var rng = random.new(1), code: u8 = 0
  sources = from_sources("sources", any_of(scattered(edit rng, 5000, 1)), 1)
  two_lists = sources.before(to_destinations(scattered(edit rng, 5000, 1), 2))
  if table_within(10s, two_lists)?.entries.size != 10_000 {
    Console.print("5,000 sources before 5,000 destinations: not 10,000 entries within 10 s")
    code = 1
  }

  if not (table_within(10s, hosts_before_list()) is some(compiled)
      and is_right_for_hosts_before_list(compiled)) {
    Console.print("10,000 hosts before 100,000 addresses: not the right table within 10 s")
    code = 1
  }

  all_others = timed_others(edit rng)
  for Timed { part: list, apart: list_time } in timed_lists(edit rng) {
    for Timed { part: others, apart: others_time } in all_others {
      apart = list_time + others_time
      for both in [list.before(others), list.amid(others), others.before(list)] {
        if table_within(apart * slowdown_limit, both) is none {
          Console.print("{both.name}: over {slowdown_limit} times the {apart.ms()} ms apart")
          code = 1
        }
      }
    }
  }

  code
}
