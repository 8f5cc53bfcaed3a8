import random
import ./checks { check_trimmed, listing, tagged_ranges }
import ./generators { awkward_condition, random_rules, small_layouts }
import ./model
import ./samples/conditions { points, rule }
import ./samples/nested

fn shares_in(trimmed: Trimmed) -> List<Size> { trimmed.table.shares.map(share => share.entries) }

fn key_for(trimmed: Trimmed, at: Size) -> List<u64> {
  :reached_by(key) = trimmed.report[at] else panic("rule {at} is hidden")
  key
}

test "hidden rules are named, take no entries, and still have to fit" {
  rules = [
    rule([between(0, 99)], 1),
    rule([between(100, 199)], 2),
    rule([between(50, 150)], 3),
    rule([between(60, 70)], 1),
    rule([between(10, 20).except(10, 20)], 4),
    rule([anything()], 0),
  ]

  trimmed = compile_trimmed([8], rules)
  expect trimmed.report[2..5] == [:hidden_by([0, 1]), :hidden_by([0]), :hidden_by([])]
  expect shares_in(trimmed)[2..5] == [0, 0, 0]
  expect trimmed.table.shares[2..5].map(share => share.plain_entries) == [8, 4, 0]
  expect key_for(trimmed, 0)[0] <= 99
  expect 100 <= key_for(trimmed, 1)[0] <= 199
  expect 200 <= key_for(trimmed, 5)[0] <= 255

  expect compile_trimmed([8], rules + [rule([between(0, 256)], 5)]) fails RuleError.range_too_wide(
    6,
    0,
    _,
    8,
  )
}

test "a rule that isn't hidden may take no entries, and then its tag goes too" {
  trimmed = compile_trimmed([16], [rule([between(1, 65_534)], 7), rule([anything()], 7)], 1)
  expect 1 <= key_for(trimmed, 0)[0] <= 65_534
  expect key_for(trimmed, 1)[0] is 0 | 65_535
  expect listing(trimmed.table) == ["**************** -> 7"]
  expect trimmed.table.encoder.tag_bits().is_empty()
  expect trimmed.table.encoder.column_widths() == [16]
}

test "max_entries judges the trimmed table" {
  rules = [rule([exactly(0)], 1), rule([exactly(255)], 2), rule([between(1, 254)], 3)]
  trimmed = compile_trimmed([8], rules)
  expect listing(trimmed.table) == ["00000000 -> 1", "11111111 -> 2", "******** -> 3"]
  expect trimmed.table.shares[2] == Share { entries: 1, blocking_entries: 0, plain_entries: 14 }
  expect compile_trimmed([8], rules, max_entries: 3) == trimmed
  expect compile_trimmed([8], rules, max_entries: 2) fails TooManyEntries { max_entries: 2 }

  expect compile([8], rules).entries.size == 5
  expect compile([8], rules, max_entries: 3) fails TooManyEntries { max_entries: 3 }
}

test "blocking entries that give a miss are kept if keys reach them" {
  trimmed = compile_trimmed([8], [rule([between(1, 254)], 3)])
  expect listing(trimmed.table) == ["00000000 -> miss", "11111111 -> miss", "******** -> 3"]
  expect trimmed.table.shares == [Share { entries: 3, blocking_entries: 2, plain_entries: 14 }]
}

test "an entry is deleted if only a contradictory tag could reach it" {
  both = any_of([Range { low: 8, high: 15 }, Range { low: 224, high: 255 }])
  rules = [rule([between(3, 200)], 1), rule([both], 2)]
  expect compile([8], rules, 1).entries.size == 3

  trimmed = compile_trimmed([8], rules, 1)
  expect tagged_ranges(trimmed.table) == [(0, 3, 200)]
  expect trimmed.table.entries.size == 2
  expect 224 <= key_for(trimmed, 1)[0] <= 255
}

test "a spare bit doesn't go to a hidden rule" {
  rules = [
    rule([exactly(6), anything()], 1),
    rule([exactly(6), between(1001, 60_000)], 2),
    rule([exactly(17), between(1000, 1999)], 3),
  ]

  untrimmed = compile([8, 16], rules, 1)
  expect tagged_ranges(untrimmed) == [(1, 1001, 60_000)] and untrimmed.entries.size == 7

  trimmed = compile_trimmed([8, 16], rules, 1)
  expect trimmed.report[1] == :hidden_by([0])
  expect tagged_ranges(trimmed.table) == [(1, 1000, 1999)] and trimmed.table.entries.size == 2
}

test "rules that test different fields can hide another between them" {
  rules = [
    rule([between(0, 7), anything()], 1),
    rule([anything(), between(0, 7)], 2),
    rule([between(8, 15), between(8, 15)], 3),
    rule([anything(), anything()], 4),
  ]

  trimmed = compile_trimmed([4, 4], rules)
  expect trimmed.report[3] == :hidden_by([0, 1, 2])
  expect trimmed.table.entries.size == 3
}

test "a thousand rules can hide one, and max_steps has an error of its own" {
  rules = List.filled_by(1024, n => rule([exactly(u64(n)), anything()], n)) + [
    rule([between(0, 1023), between(1, u64.max_value() - 1)], -1),
    rule([between(0, 1024), anything()], -2),
  ]

  trimmed = compile_trimmed([64, 64], rules)
  expect trimmed.report[1024] == :hidden_by(List.filled_by(1024, n => Size(n)))
  expect key_for(trimmed, 1025)[0] == 1024
  expect trimmed.table.entries.size == 1025

  expect compile_trimmed([64, 64], rules, max_steps: 10) fails TooManySteps { max_steps: 10 }
  expect compile_trimmed([64, 64], rules, 0, 1, 10) fails TooManySteps { max_steps: 10 }
}

expect "{TooManySteps { max_steps: 3 }}".ends_with("max_steps, which is 3")

test "random rules are trimmed as the model says" (seed: u64) {
  var rng = random.new(seed)
  for widths in small_layouts {
    rules = random_rules(edit rng, widths) + random_rules(edit rng, widths)
    check_trimmed(widths, rules, 0, model.every_key(widths))
    check_trimmed(widths, rules, 1 + rng.below(4), model.every_key(widths))
  }
}

test "many narrow rules are trimmed as the model says" (seed: u64) {
  var rng = random.new(seed)
  rules = List.filled_by(60, n => {
    conditions = List.filled_by(2, _ => {
      low = u64(rng.below(16))
      between(low, min(low + u64(rng.below(2 + n / 4)), 15))
    })

    rule(conditions, rng.below(3))
  })

  check_trimmed([4, 4], rules, rng.below(4), model.every_key([4, 4]))
}

test "a field of any width is trimmed as the model says" (seed: u64) {
  var rng = random.new(seed)
  width: Width = 1 + rng.below(64)
  rules = List.filled_by(5, _ => rule([awkward_condition(edit rng, width)], rng.below(2)))
  spare_bits = rng.below(3)

  // The entries' own ends can tell keys apart too.
  spans = compile_trimmed([width], rules, spare_bits).table.entries.map(entry => {
    Pattern { value, mask } = entry.patterns[0]
    rule([between(value, value | (~mask & (u64.max_value() >> (64 - width))))], 0)
  })

  check_trimmed([width], rules, spare_bits, model.edge_keys([width], rules + spans))
}

test "no rules, no fields and over 64 tags can all be trimmed" {
  check_trimmed([2], [], 1, model.every_key([2]))
  check_trimmed([], [rule([], 5), rule([], 6)], 1, model.every_key([]))

  // Every third rule agrees with the default, so its tag is dropped.
  rules = List.filled_by(100, n => rule([between(u64(4 * n + 1), u64(4 * n + 3))], n % 3))
    + [rule([anything()], 0)]

  check_trimmed([9], rules, 100, model.every_key([9]))
  expect compile_trimmed([9], rules, 100).table.encoder.column_widths() == [9, 64, 2]
}

test "the limits can refuse random rules, but never change their table or report" (seed: u64) {
  var rng = random.new(seed)
  for widths in small_layouts {
    rules = random_rules(edit rng, widths)
    spare_bits = rng.below(3)
    trimmed = compile_trimmed(widths, rules, spare_bits)
    size = trimmed.table.entries.size
    expect compile_trimmed(widths, rules, spare_bits, size) == trimmed
    if size > 0 {
      expect compile_trimmed(widths, rules, spare_bits, size - 1) fails TooManyEntries { .. }
    }

    var max_steps = 1
    loop {
      limited = compile_trimmed(widths, rules, spare_bits, size, max_steps) catch TooManySteps(_) {
        max_steps += 1 + max_steps / 2
        continue
      }

      expect limited == trimmed
      break
    }
  }
}

test "hidden rules don't have to fit in memory" {
  rules = [rule(List.filled(8, anything()), 9)] + nested.rules()
  expect compile_trimmed(nested.widths, rules, max_steps: 10_000_000).table.entries.size == 1
}

test "the table is no longer for losing a hidden rule that made blocking cheap" {
  // Without rule 3, blocking 22 would repeat all of the last rules, so rule 1 takes 7 prefixes.
  rules = [
    rule([exactly(22), anything()], 20),
    rule([between(0, 127).except(22, 22), anything()], 21),
    rule([between(32, 63).except(40, 40), exactly(0)], 22),
    rule([exactly(22), anything()], 23),
  ] + List.filled_by(7, n => rule([anything(), exactly(u64(n))], n))

  expect compile([8, 3], rules).entries.size == 13
  expect compile_trimmed([8, 3], rules[..2] + rules[4..]).table.entries.size == 15
  expect shares_in(compile_trimmed([8, 3], rules))[..4] == [1, 1, 0, 0]
  check_trimmed([8, 3], rules, 0, model.every_key([8, 3]))
}

test "the table is no longer for losing a hidden rule that drew the bit to a better range" {
  // The last range is repeated to block each 0, which its own cost doesn't show.
  shared = rule([anything(), anything(), points(4, 2, 1)], 9)
  rules = List.filled_by(
    3,
    n => rule([exactly(u64(n)), between(1 + 64 * u64(n), 64 * u64(n) + 63), anything()], n),
  ) + [shared, shared]

  widths: List<Width> = [2, 8, 3]
  untrimmed = compile(widths, rules, 1)
  expect compile_trimmed(widths, rules[..4], 1).table.entries.size > untrimmed.entries.size
  expect tagged_ranges(compile_trimmed(widths, rules, 1).table) == tagged_ranges(untrimmed)
  check_trimmed(widths, rules, 1, model.every_key(widths))
}

test "max_steps stops rules whose entries would fill memory, before max_entries can judge" {
  expect compile_trimmed(
    nested.widths,
    nested.rules(),
    each(0, 1),
    1000,
    50_000_000,
  ) fails TooManySteps { .. }
}

test "no rules and a default trim to nothing" {
  trimmed = compile_trimmed([8], [], max_entries: 0, default_outcome: -1)
  compiled = trimmed.table
  expect compiled.entries.is_empty() and compiled.shares.is_empty() and trimmed.report.is_empty()
  expect compiled.lookup([0]) == -1 and compiled.lookup([255]) == -1
  expect compiled.lookup([256]) fails KeyError.value_too_wide(0, 256, 8)
}

test "the default has no place in the report" {
  rules = [rule([between(0, 127)], 1), rule([between(10, 20)], 2), rule([between(128, 191)], 3)]
  trimmed = compile_trimmed([8], rules, default_outcome: 0)
  compiled = trimmed.table
  expect compiled.entries.size == 2
  expect trimmed.report.size == 3 and trimmed.report[1] == :hidden_by([0])
  expect compiled.lookup([15]) == 1 and compiled.lookup([191]) == 3 and compiled.lookup([200]) == 0
}

test "an entry that gives the default is only kept if it keeps keys from a later one" {
  rules = [rule([exactly(5)], 0), rule([between(0, 15)], 1), rule([between(17, 200)], 0)]
  trimmed = compile_trimmed([8], rules, 1, max_entries: 2, default_outcome: 0)
  expect listing(trimmed.table) == ["00000101 -> 0", "0000**** -> 1"]
  expect shares_in(trimmed) == [1, 1, 0] and 17 <= key_for(trimmed, 2)[0] <= 200
}

test "a rule can be left with only a blocking entry, which does a later rule's work" {
  rules = [rule([between(1, 254)], 3), rule([exactly(0)], 5)]
  trimmed = compile_trimmed([8], rules, default_outcome: 3)
  compiled = trimmed.table
  expect listing(compiled) == ["00000000 -> 5"] and compiled.entries[0].rule == 0
  expect compiled.shares == [
    Share { entries: 1, blocking_entries: 1, plain_entries: 14 },
    Share { entries: 0, blocking_entries: 0, plain_entries: 1 },
  ]

  expect not trimmed.report.any(finding => finding.is_hidden())
  expect compiled.lookup([0]) == 5 and compiled.lookup([1]) == 3 and compiled.lookup([255]) == 3
}

// The rules' outcomes are 0 to 2, so the default is often one of them.
test "random rules with a default are trimmed as the model says" (seed: u64) {
  var rng = random.new(seed)
  for widths in small_layouts {
    rules = random_rules(edit rng, widths) + random_rules(edit rng, widths)
    check_trimmed(widths, rules, rng.below(4), model.every_key(widths), rng.below(4))
  }
}
