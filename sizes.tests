// Rules whose short table is known.

import random
import ./checks { outcomes_in, untrimmed_and_trimmed }
import ./rangemask {
  Condition, Range, Rule, Share, Width, any_of, anything, between, compile, exactly,
}
import ./samples/conditions { evenly_spaced, except_points, one_of, points, rule }

// The fields are an address, a port and a protocol. No excluded address is in the group.
fn exclusions_before_group(excluding: Condition, port_count: Size) -> List<Rule> {
  [rule([excluding, anything(), exactly(6)], 1)] + List.filled_by(port_count, port => {
    rule([points(100, 40_000_000, 7), exactly(u64(port)), anything()], 2)
  })
}

test "exclusions are blocked in front of many rules for a tagged group" {
  rules = exclusions_before_group(except_points(129, 20_000_000, 1001), 65)
  for compiled in untrimmed_and_trimmed([32, 16, 8], rules, 1) {
    expect compiled.entries.size <= 195
    expect compiled.lookup([7, 0, 6]) == 1 and compiled.lookup([7, 64, 17]) == 2
    expect compiled.lookup([1001, 0, 6]) is none
  }

  expect compile([32, 16, 8], rules, 1, 1000, default_outcome: 0).lookup([1001, 0, 6]) == 0
}

test "exclusions are still blocked with more rules for the group, or more exclusions" {
  more_rules = exclusions_before_group(except_points(129, 20_000_000, 1001), 500)
  expect compile([32, 16, 8], more_rules, 1).entries.size <= 630

  more_exclusions = exclusions_before_group(except_points(1000, 4_000_000, 1001), 65)
  expect compile([32, 16, 8], more_exclusions, 1).entries.size <= 1066
}

// The first rule only leaves out even addresses, and only takes an even host. The groups are odd.
test "later rules that match no excluded key add nothing to the rule that excludes it" (seed: u64) {
  var rng = random.new(seed)
  count = 120 + rng.below(40)
  first = rule([except_points(count, 24, 2 * u64(rng.below(99))), exactly(100), anything()], 1)
  group = points(8, 560, 1 + 2 * u64(rng.below(40)))
  field = rng.below(2)
  strangers = List.filled_by(60 + rng.below(40), port => {
    var conditions: List<Condition> = [anything(), anything(), exactly(u64(port))]
    conditions[field] = group
    rule(conditions, 2 + rng.below(2))
  })

  // Each excluded key gets its outcome from a single entry, whether or not this rule has it.
  last = rule([between(0, (1 << rng.below(13)) - 1), anything(), anything()], 4)
  compiled = compile([12, 12, 8], [first] + strangers + [last], spare_bits: 1)
  expect compiled.shares[0].entries <= count + 1
}

// The fields are two addresses and a port. Every rule tests the group, and the last also a list.
fn rules_for_group(group: Condition, list: Condition, port_count: Size) -> List<Rule> {
  List.filled_by(port_count, port => rule([group, anything(), exactly(u64(port))], 1))
    + [rule([group, list, exactly(443)], 2)]
}

test "the bit goes to the group that every rule tests" {
  group = points(50, 80_000_000, 7)
  list = points(40, 80_000_000, 1001)
  for compiled in untrimmed_and_trimmed([32, 32, 16], rules_for_group(group, list, 20), 1) {
    expect compiled.entries.size <= 60
    expect compiled.encoder.tag_bits().map(bit => (bit.field, bit.ranges.size)) == [(0, 50)]
  }

  expect compile([32, 32, 16], rules_for_group(group, list, 1), 1).entries.size <= 41

  longer = rules_for_group(points(1000, 4_000_000, 7), points(900, 4_000_000, 1001), 18)
  expect compile([32, 32, 16], longer, 1).entries.size <= 918
}

// Makes a set whose holes are cheap to block, dear to block, or some of each.
fn random_set(edit rng: random.Rng) -> Condition {
  dots = evenly_spaced(2 + rng.below(12), 128, u64(rng.below(128)))
  upper = Range { low: 2048, high: 4095 }
  upper_holes = evenly_spaced(1 + rng.below(12), 128, 2048 + u64(rng.below(128)))
  match rng.below(4) {
    0 => Condition { excluded: dots }
    1 => Condition { allowed: dots + [upper], excluded: upper_holes }
    else => any_of(dots)
  }
}

// No two of these rules overlap, so a set with a tag costs them just what a single value would.
test "no other set would have made better use of the bit" (seed: u64) {
  var rng = random.new(seed)
  sets = List.filled_by(2, _ => [random_set(edit rng), random_set(edit rng), anything()])
  rules = List.filled_by(1 + rng.below(5), n => {
    rule([sets[0][rng.below(3)], sets[1][rng.below(3)], exactly(u64(n))], n)
  })

  widths: List<Width> = [12, 12, 3]
  size = compile(widths, rules, spare_bits: 1).entries.size
  for field, choices in sets {
    for set in choices {
      var as_if_tagged = copy rules
      for edit each in as_if_tagged {
        if each.conditions[field] == set { each.conditions[field] = exactly(0) }
      }

      expect size <= compile(widths, as_if_tagged).entries.size
    }
  }
}

// Returns the entries that a rule for one host takes, with a closed port, in front of other rules.
fn host_share(later: [Rule], default_outcome: Int? = none) -> Size {
  host = rule([anything(), exactly(5), anything().except(22, 22)], 1)
  compile([32, 32, 16], [host] + later, default_outcome: default_outcome).shares[0].entries
}

test "a long list only makes a hole dear if its entries would have to be repeated" {
  addresses = points(1000, 40_009, 1001)
  list = rule([addresses, anything(), anything()], 2)
  expect host_share([list]) == 16
  expect host_share([list], default_outcome: 2) == 2
  expect host_share([list, rule([anything(), anything(), exactly(22)], 2)]) == 2
  expect host_share([rule([addresses, anything(), between(1024, 65_535)], 2)]) == 2
  expect host_share([rule([anything(), addresses, anything()], 2)]) == 2
  expect host_share([rule([between(0, (1 << 30) - 1), anything(), exactly(22)], 3), list]) == 3
}

test "hidden rules don't make a long list's holes dear" {
  later = [rule([anything(), between(0, 127)], 2)]
    + List.filled_by(100, port => rule([anything(), exactly(u64(port))], 3))

  rules = [rule([except_points(200, 20_000_000, 1001), anything()], 1)] + later
  expect compile([32, 16], rules).shares[0].entries == 401
}

// The fields are a protocol, an address and two ports.
fn protocols_before_icmp(protocols: [u64]) -> List<Rule> {
  [rule([one_of(protocols), anything(), between(1, 65_534), between(1, 65_534)], 1)]
    + evenly_spaced(1000, 3, 1000).map(address => {
      rule([exactly(1), any_of([address]), anything(), anything()], 2)
    })
}

test "rules for ICMP don't inflate a rule for TCP or UDP" {
  widths: List<Width> = [8, 32, 16, 16]
  rules = protocols_before_icmp([6, 17])
  for compiled in untrimmed_and_trimmed(widths, rules) {
    expect compiled.entries.size <= 1010
    expect compiled.lookup([17, 5, 1, 65_534]) == 1 and compiled.lookup([1, 1003, 0, 0]) == 2
    expect compiled.lookup([6, 1000, 0, 80]) is none and compiled.lookup([7, 1000, 80, 80]) is none
  }

  expect compile(widths, rules, max_entries: 2048) succeeds
  expect compile(widths, protocols_before_icmp([6, 17, 132])).entries.size <= 1015
}

test "a rule for TCP or UDP blocks its ports for each, with entries that carry the default" {
  for compiled in untrimmed_and_trimmed([8, 32, 16, 16], protocols_before_icmp([6, 17]), 0, 9) {
    expect compiled.shares[0] == Share { entries: 10, blocking_entries: 8, plain_entries: 1800 }
    expect outcomes_in(compiled)
      == List<Int?>.filled(8, 9) + List<Int?>.filled(2, 1) + List<Int?>.filled(1000, 2)
    expect compiled.lookup([17, 1000, 0, 80]) == 9
    expect compiled.lookup([1, 1000, 0, 80]) == 2
    expect compiled.lookup([6, 1000, 1, 80]) == 1
  }
}

test "rules for the ports between a rule's two don't inflate it" {
  rules = [rule([except_points(100, 40_000_000, 1001), one_of([80, 443])], 1)]
    + List.filled_by(100, n => rule([anything(), exactly(100 + u64(n))], 2))

  compiled = compile([32, 16], rules)
  expect compiled.entries.size <= 302
  expect compiled.lookup([1002, 443]) == 1 and compiled.lookup([1001, 150]) == 2
  expect compiled.lookup([1001, 80]) is none
}

// The later rules have random values in the two narrow fields, or any, so some share the first
// rule's values, and the rest lie between or beside them.
test "a rule is no longer than if it were written once for each of its values" (seed: u64) {
  var rng = random.new(seed)
  values =
    List.filled_by(2, _ => Set.of(List.filled_by(1 + rng.below(3), _ => u64(rng.below(16)))).keys())
  ports = List.filled_by(2, _ => between(1 + u64(rng.below(2)), 254))
  kinds = List.filled_by(1 + rng.below(3), _ => {
    List.filled_by(2, _ => if rng.below(3) == 0 { anything() } else { exactly(u64(rng.below(16))) })
  })

  later = List.filled_by(rng.below(60), host => {
    rule(kinds[rng.below(kinds.size)] + [anything(), anything(), exactly(u64(host))], 2 + host % 2)
  })

  whole = rule([one_of(values[0]), one_of(values[1])] + ports + [anything()], 1)
  by_hand = values[0].flat_map(a => {
    values[1].map(b => rule([exactly(a), exactly(b)] + ports + [anything()], 1))
  })

  widths: List<Width> = [4, 4, 8, 8, 6]
  expect compile(widths, [whole] + later).entries.size
    <= compile(widths, by_hand + later).entries.size
}

test "a hole is cheap if one entry of a longer list settles it, whatever comes after that" {
  rules = [
    rule([except_points(130, 40_000, 1001), anything()], 1),
    rule([points(1300, 4000, 1001), anything()], 2),
  ]

  services = List.filled_by(70, port => rule([anything(), exactly(u64(port))], 3))
  expect compile([32, 16], rules + services).shares[0].entries == 131
}
