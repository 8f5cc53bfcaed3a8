import random
import ./checks {
  check_keys, check_table, listing, outcomes_in, tagged_ranges, untrimmed_and_trimmed,
}
import ./generators {
  awkward_condition, awkward_value, random_condition, random_rules, small_layouts,
}
import ./model
import ./samples/conditions { evenly_spaced, except_points, points, rule }
import ./samples/nested

test "random rules compile to a table that agrees with the model" (seed: u64) {
  var rng = random.new(seed)
  for widths in small_layouts {
    rules = random_rules(edit rng, widths)
    check_table(widths, rules, 0)
    check_table(widths, rules, 1 + rng.below(4))
  }
}

test "ranges are expanded, and their prefixes are combined in order" {
  compiled = compile([3, 2], [rule([between(3, 5), between(1, 2)], 7)])
  expect listing(compiled) == ["011 01 -> 7", "011 10 -> 7", "10* 01 -> 7", "10* 10 -> 7"]
}

test "the first rule that matches wins" {
  compiled = compile([4], [rule([exactly(3)], 1), rule([between(0, 7)], 2), rule([exactly(3)], 3)])
  expect compiled.lookup([3]) == 1 and compiled.lookup([4]) == 2 and compiled.lookup([8]) is none
}

test "no rules, no fields and a rule that can't match are all allowed" {
  expect compile([8], []).lookup([0]) is none
  expect compile([], [rule([], 5)]).lookup([]) == 5
  expect compile([8, 8], [rule([between(1, 9), any_of([])], 5)]).entries.is_empty()
}

test "an error names the first rule that doesn't fit" {
  rules = [rule([exactly(1)], 0), rule([exactly(256)], 0), rule([], 0)]
  expect compile([8], rules) fails RuleError.range_too_wide(1, 0, _, 8)
}

test "a rule that doesn't fit is reported before either limit" {
  rules = [rule([anything(), anything()], 1), rule([anything().except(300, 2), exactly(256)], 2)]
  refusal = RuleError.reversed_range(1, 0, Range { low: 300, high: 2 })
  expect "{refusal}" == "rule 1, field 0: the range 300 to 2 runs backward"
  expect compile([8, 8], rules, max_entries: 0) fails RuleError.reversed_range(1, 0, Range {
    low: 300,
    high: 2,
  })

  expect compile_trimmed(
    [8, 8],
    rules,
    max_entries: 0,
    max_steps: 0,
  ) fails RuleError.reversed_range(1, 0, Range { low: 300, high: 2 })
}

test "a key that doesn't fit is refused" {
  compiled = compile([8, 4], [rule([anything(), anything()], 1)])
  expect compiled.lookup([255, 15]) == 1
  expect compiled.lookup([255, 16]) fails KeyError.value_too_wide(1, 16, 4)
  expect compiled.lookup([1]) fails KeyError.wrong_field_count(2, 1)
  expect compiled.lookup([1, 1, 1]) fails KeyError.wrong_field_count(2, 3)
}

test "an empty field makes a share empty, however many prefixes come before it" {
  conditions = List.filled(20, between(1, u64.max_value() - 1)) + [any_of([])]
  compiled = compile(List.filled(21, 64), [rule(conditions, 1)])
  expect compiled.shares[0].entries == 0 and compiled.shares[0].plain_entries == 0
}

test "a range's ends are blocked when that's shorter" {
  compiled = compile([4], [rule([between(1, 14)], 7)])
  expect listing(compiled) == ["0000 -> miss", "1111 -> miss", "**** -> 7"]
  expect compiled.shares == [Share { entries: 3, blocking_entries: 2, plain_entries: 6 }]
}

test "a blocking entry doesn't hide the later rules" {
  rules = [
    rule([anything().except(22, 22), anything()], 1),
    rule([between(16, 23), exactly(3)], 2),
    rule([anything(), anything()], 3),
  ]

  expect listing(compile([8, 2], rules)) == [
    "00010110 11 -> 2",
    "00010110 ** -> 3",
    "******** ** -> 1",
    "00010*** 11 -> 2",
    "******** ** -> 3",
  ]
}

test "a range is expanded if blocking would repeat too many later entries" {
  later = List.filled_by(8, value => rule([anything(), exactly(u64(value))], value))
  compiled = compile([4, 4], [rule([between(1, 15), anything()], 9)] + later)
  expect compiled.shares[0] == Share { entries: 4, blocking_entries: 0, plain_entries: 4 }
}

test "rules with the same exclusion don't make each other longer" {
  rules = List.filled_by(50, index => rule([anything().except(22, 22)], index))
  expect compile([16], rules).entries.size == 100
}

test "blocking adds up the fields' costs, where plain expansion would overflow an Int" {
  top = u64.max_value()
  compiled = compile(List.filled(20, 64), [rule(List.filled(20, between(1, top - 1)), 1)])
  expect compiled.shares == [Share { entries: 41, blocking_entries: 40, plain_entries: none }]
  expect compiled.lookup(List.filled(20, top - 1)) == 1
  expect compiled.lookup(List.filled(19, top - 1) + [top]) is none
}

test "a tagged range takes one entry, and bits that can't help aren't used" {
  compiled = compile([4], [rule([between(9, 14)], 1), rule([between(0, 3)], 2)], spare_bits: 8)
  expect listing(compiled) == ["1*** 1 -> 1", "00** * -> 2"]
  expect tagged_ranges(compiled) == [(0, 9, 14)]
  expect compiled.encoder.encode([9]) == [9, 1] and compiled.encoder.encode([15]) == [15, 0]
}

test "ranges that overlap to make one prefix take one entry and no tag" {
  rules = [rule([any_of([Range { low: 64, high: 127 }, Range { low: 0, high: 70 }])], 1)]
  for compiled in untrimmed_and_trimmed([8], rules, 4) {
    expect listing(compiled) == ["0******* -> 1"]
    expect compiled.encoder.tag_bits().is_empty() and compiled.encoder.column_widths() == [8]
    expect compiled.shares[0].plain_entries == 1
  }
}

test "the same range in two fields takes a tag for each" {
  rules = [rule([between(3, 200), between(3, 200)], 1)]
  for compiled in untrimmed_and_trimmed([8, 8], rules, 8) {
    expect compiled.entries.size == 1 and compiled.encoder.tag_bits().size == 2
    expect tagged_ranges(compiled) == [(0, 3, 200), (1, 3, 200)]
    expect compiled.lookup([200, 3]) == 1 and compiled.lookup([3, 201]) is none
  }
}

test "a set and its opposite take a tag each" {
  rules = [rule([exactly(0), between(3, 200)], 1), rule([exactly(1), anything().except(3, 200)], 2)]
  for compiled in untrimmed_and_trimmed([1, 8], rules, 8) {
    expect compiled.entries.size == 2
    expect compiled.encoder.tag_bits() == [
      TagBit { field: 1, ranges: [Range { low: 3, high: 200 }] },
      TagBit { field: 1, ranges: [Range { low: 0, high: 2 }, Range { low: 201, high: 255 }] },
    ]
  }
}

test "a bit goes to the range that costs most after blocking" {
  // The first takes 14 prefixes or 3 entries with blocking, and the second takes 4 either way.
  rules = [rule([exactly(0), between(1, 254)], 1), rule([exactly(1), between(86, 255)], 2)]
  expect tagged_ranges(compile([1, 8], rules, spare_bits: 1)) == [(1, 86, 255)]
}

test "rules that test the same values share a bit, however they're written" {
  rules = [
    rule([exactly(0), between(86, 255)], 1),
    rule([exactly(1), between(1, 255)], 2),
    rule([exactly(2), anything().except(0, 0)], 3),
    rule([exactly(3), between(1, 255)], 4),
    rule([exactly(4), between(1, 255)], 5),
  ]

  expect tagged_ranges(compile([3, 8], rules, spare_bits: 1)) == [(1, 1, 255)]
}

test "a bit goes to the costliest range even when there are too many rows to measure" {
  // The first rule takes 200 entries, and each of the others takes fewer.
  later = List.filled_by(150, n => {
    rule([exactly(u64(n)), points(16, 1000, u64(n)), points(16, 1000, u64(n))], n)
  })

  rules = [rule([exactly(150), anything(), points(200, 1000, 0)], 150)] + later
  shares = compile([8, 32, 32], rules).shares
  expect shares[0].entries == 200 and shares[1..].all(share => 140 < share.entries < 200)

  bits = compile([8, 32, 32], rules, spare_bits: 1).encoder.tag_bits()
  expect bits.map(bit => (bit.field, bit.ranges.size)) == [(2, 200)]
}

test "a bit goes to the range that long lists after it make costly" {
  // Without tags, the shared range takes 3,000 entries, and each list takes 500.
  rules = List.filled_by(100, n => rule([exactly(u64(n)), between(1, 65_534), anything()], 1))
    + List.filled_by(2, n => rule([anything(), anything(), points(500, 1000, u64(n))], 2 + n))

  compiled = compile([8, 16, 32], rules, spare_bits: 1)
  expect compiled.entries.size == 1100
  expect tagged_ranges(compiled) == [(1, 1, 65_534)]
}

// Each rule tests one of a few sets, small or large, so its entries are all that set's cost.
test "a bit saves at least what tagging the costliest set would" (seed: u64) {
  var rng = random.new(seed)
  sets = [(1, between(1 + u64(rng.below(999)), 65_534 - u64(rng.below(999))))]
    + List.filled_by(2, n => (2, points(2 + rng.below(400), 2, u64(n))))

  picks = List.filled(rng.below(30), 0) + [1, 2]
  rules = List.filled_by(picks.size, at => {
    (field, set) = sets[picks[at]]
    var conditions: List<Condition> = [anything(), anything(), anything()]
    if field == 1 { conditions[0] = exactly(u64(at)) }
    conditions[field] = set
    rule(conditions, at)
  })

  widths: List<Width> = [8, 16, 10]
  untagged = compile(widths, rules)
  var savings = List.filled(sets.size, 0)
  for at, share in untagged.shares { savings[picks[at]] += share.entries - 1 }

  saved = untagged.entries.size - compile(widths, rules, spare_bits: 1).entries.size
  expect savings.all(saving => saved >= saving)
}

test "a bit goes to a long list if that also shortens the rule that repeats it" {
  // Blocking the exclusion takes more entries than the list does, but only because of the list.
  rules = [
    rule([points(290, 1000, 500), anything().except(22, 22)], 1),
    rule([points(300, 1000, 0), anything()], 2),
  ]

  expect compile([32, 16], rules).shares.map(share => share.blocking_entries) == [301, 0]
  expect compile([32, 16], rules, spare_bits: 1).entries.size == 293
}

test "more than 64 bits can be spent" {
  rules = List.filled_by(100, n => rule([between(u64(4 * n + 1), u64(4 * n + 3))], n))
  spare_bits = each(64, 65, 99, 100, 1000)
  check_table([9], rules, spare_bits)
  expect compile([9], rules, spare_bits).entries.size == max(200 - spare_bits, 100)
}

test "a table may fill max_entries, but not pass it" {
  rules = [rule([between(1, 14)], 1), rule([exactly(0)], 2)]
  expect compile([4], rules, max_entries: 4).entries.size == 4
  expect compile([4], rules, max_entries: 3) fails TooManyEntries { max_entries: 3 }
}

test "max_entries refuses random rules only if their table is longer, and never changes it" (
  seed: u64,
) {
  var rng = random.new(seed)
  for widths in small_layouts {
    rules = random_rules(edit rng, widths)
    spare_bits = rng.below(3)
    compiled = compile(widths, rules, spare_bits)
    size = compiled.entries.size
    expect compile(widths, rules, spare_bits, size) == compiled
    if size > 0 {
      expect compile(widths, rules, spare_bits, size - 1) fails TooManyEntries { .. }
    }
  }
}

test "rules that would fill memory are stopped by max_entries" {
  expect compile(nested.widths, nested.rules(), max_entries: 1000) fails TooManyEntries { .. }
}

test "tags rescue a table that's too large to build without them" {
  compiled = compile(nested.widths, nested.rules(), spare_bits: 63, max_entries: 1000)
  expect compiled.lookup(List.filled(8, 3003)) == 5
}

test "wide fields agree with the model at and beside the ends of every range" (seed: u64) {
  var rng = random.new(seed)
  widths: List<Width> = [64, 33]
  ends = widths.map(width => List.filled_by(5, _ => awkward_value(edit rng, width)).sorted())
  rules = List.filled_by(4, outcome => {
    conditions = ends.map(values => {
      range = between(values[rng.below(2)], values[2 + rng.below(3)])
      if rng.below(2) == 0 { range } else { range.except(values[rng.below(3)], values[2]) }
    })

    rule(conditions, outcome)
  })

  check_keys(widths, rules, rng.below(4), model.edge_keys(widths, rules))
}

test "a field of any width agrees with the model" (seed: u64) {
  var rng = random.new(seed)
  for width in 1..=64 {
    rules = List.filled_by(2, outcome => rule([awkward_condition(edit rng, width)], outcome))
    check_keys([width], rules, rng.below(2), model.edge_keys([width], rules))
  }
}

test "the tags of a wide field can fill more than one column" {
  rules = List.filled_by(70, n => rule([between((u64(n) << 57) + 1, (u64(n) << 57) + 999)], n))
  check_keys([64], rules, each(63, 64, 65, 70), model.edge_keys([64], rules))
}

test "the model's count of prefixes agrees with looking at every value" (seed: u64) {
  var rng = random.new(seed)
  for width in 1..=9 {
    condition = awkward_condition(edit rng, width)
    expect model.prefix_count(condition, width) == model.prefix_count_by_values(condition, width)
  }
}

test "every pair of ranges on a 4-bit field agrees with the model" {
  var ranges = List<Condition>()
  for high in u64(0)..16 {
    for low in 0..=high { ranges.push(between(low, high)) }
  }

  for first in ranges {
    for second in ranges { check_table([4], [rule([first], 1), rule([second], 2)], 0) }
  }
}

test "a condition may have thousands of ranges" {
  ranges = evenly_spaced(5000, 1000, 1, size: 999)
  compiled = compile([32], [rule([any_of(ranges)], 1)])
  expect compiled.entries.size < 5020
  expect compiled.lookup([4_321_001]) == 1 and compiled.lookup([4_321_000]) is none
}

test "lists in front of lists agree with the model" (seed: u64) {
  var rng = random.new(seed)
  rules = List.filled_by(3, _ => {
    ranges = List.filled_by(70, _ => {
      low = u64(rng.below(1020))
      Range { low, high: low + u64(rng.below(2)) }
    })

    list = if rng.below(2) == 0 { any_of(ranges) } else { Condition { excluded: ranges } }
    rule([list, random_condition(edit rng, 1)], rng.below(3))
  })

  keys = List.filled_by(200, _ => List.filled_by(2, field => u64(rng.below([1024, 2][field]))))
  check_keys([10, 1], rules, rng.below(2), keys)
}

test "a list's holes are blocked cheaply in front of many rules that agree with the default" {
  list = except_points(200, 1000, 0)
  later = List.filled_by(200, n => rule([exactly(u64(n) * 1000), exactly(u64(n))], 0))
    + List.filled_by(100, n => rule([anything(), exactly(u64(n))], 0))
    + [rule([anything(), anything()], 0)]

  expect compile([32, 8], [rule([list, anything()], 1)] + later).shares[0].entries == 201
}

test "blocking entries carry the default in place of a miss" {
  rules = [rule([between(1, 254)], 3)]
  compiled = compile([8], rules, default_outcome: 9)
  expect outcomes_in(compiled) == [9, 9, 3]
  expect compiled.shares == [Share { entries: 3, blocking_entries: 2, plain_entries: 14 }]
  expect compiled.lookup([0]) == 9 and compiled.lookup([255]) == 9
  expect compiled.lookup([1]) == 3 and compiled.lookup([254]) == 3

  without = compile([8], rules)
  expect without.default_outcome() is none and without.lookup([0]) is none
  expect outcomes_in(without) == [none, none, 3]
}

test "the default takes no entry, and goes to the keys that match none" {
  compiled = compile([8], [rule([between(16, 31)], 1)], max_entries: 1, default_outcome: 0)
  expect compiled.entries.size == 1 and compiled.default_outcome() == 0
  expect compiled.lookup([31]) == 1
  expect not compiled.entries[0].matches(compiled.encoder.encode([32]))
  expect compiled.lookup([32]) == 0
}

test "with no rules, each key that fits gets the default, and the others are refused" {
  default_outcome = each(-1, Int.min_value(), Int.max_value())
  compiled = compile([8], [], max_entries: 0, default_outcome: default_outcome)
  expect compiled.entries.is_empty() and compiled.shares.is_empty()
  expect compiled.lookup([0]) == default_outcome and compiled.lookup([255]) == default_outcome
  expect compiled.lookup([256]) fails KeyError.value_too_wide(0, 256, 8)
  expect compiled.lookup([]) fails KeyError.wrong_field_count(1, 0)
}

test "an excluded key only gets the default if no later rule matches it" {
  rules = [
    rule([exactly(6), between(1024, 65_535).except(8080, 8080)], 1),
    rule([anything(), between(8000, 8999)], 2),
  ]

  compiled = compile([8, 16], rules, spare_bits: 1, default_outcome: 5)
  expect outcomes_in(compiled) == [5, 2, 1, 2]
  expect compiled.lookup([6, 80]) == 5 and compiled.lookup([17, 80]) == 5
  expect compiled.lookup([6, 8080]) == 2 and compiled.lookup([6, 8081]) == 1
}

test "the table keeps a default that no key gets" {
  compiled = compile([8], [rule([between(0, 63)], 1), rule([anything()], 2)], default_outcome: 7)
  expect outcomes_in(compiled) == [1, 2] and compiled.default_outcome() == 7
}

test "a later rule that gives the default isn't repeated to block something" {
  rules = [rule([anything().except(22, 22), anything()], 1), rule([anything(), exactly(3)], 0)]
  expect outcomes_in(compile([8, 2], rules, default_outcome: 9)) == [0, 9, 1, 0]
  expect outcomes_in(compile([8, 2], rules, default_outcome: 0)) == [0, 1, 0]
}

test "the smallest and largest Ints are outcomes like any other, in a field of 64 bits" {
  top = u64.max_value()
  rules = [rule([between(1, top - 1)], Int.min_value()), rule([exactly(top)], Int.max_value())]
  tables = untrimmed_and_trimmed([64], rules, default_outcome: 0)
  expect tables.map(compiled => compiled.entries.size) == [4, 3]
  for compiled in tables {
    expect compiled.lookup([0]) == 0
    expect compiled.lookup([1]) == Int.min_value() and compiled.lookup([top]) == Int.max_value()
    expect compiled.shares[0] == Share { entries: 3, blocking_entries: 2, plain_entries: 126 }
  }
}

// The rules' outcomes are 0 to 2, so the default is often one of them.
test "random rules with a default agree with the model" (seed: u64) {
  var rng = random.new(seed)
  for widths in small_layouts {
    check_table(widths, random_rules(edit rng, widths), rng.below(4), rng.below(4))
  }
}

test "a default saves just the entry that a last rule for anything would take" (seed: u64) {
  var rng = random.new(seed)
  for widths in small_layouts {
    rules = random_rules(edit rng, widths)
    spare_bits = rng.below(3)
    last = rule(widths.map(_ => anything()), rng.below(4))
    longer = compile(widths, rules + [last], spare_bits).entries
    size = longer.size - 1
    expect compile(widths, rules, spare_bits, size, last.outcome).entries == longer[..size]
  }
}

expect "{KeyError.wrong_field_count(2, 1)}" == "the key has 1 value for 2 fields"
expect "{KeyError.value_too_wide(1, 16, 4)}" == "field 1 of the key: 16 doesn't fit in 4 bits"
expect "{TooManyEntries { max_entries: 3 }}".ends_with("max_entries, which is 3")
