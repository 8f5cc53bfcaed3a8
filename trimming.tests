fn shares_in(trimmed: Trimmed) -> List<Size> { trimmed.table.shares.map(share => share.entries) }

fn key_for(trimmed: Trimmed, at: Size) -> List<u64> {
  :reached_by(key) = trimmed.report[at] else panic("rule {at} is hidden")
  key
}

test "hidden rules are named, take no entries, and still have to fit" {
  rules = [
    rule([between(0, 99)], 1),
    rule([between(100, 199)], 2),
    rule([between(50, 150)], 3),
    rule([between(60, 70)], 1),
    rule([between(10, 20).except(10, 20)], 4),
    rule([anything()], 0),
  ]

  trimmed = compile_trimmed([8], rules)
  expect trimmed.report[2..5] == [:hidden_by([0, 1]), :hidden_by([0]), :hidden_by([])]
  expect shares_in(trimmed)[2..5] == [0, 0, 0]
  expect trimmed.table.shares[2..5].map(share => share.plain_entries) == [8, 4, 0]
  expect key_for(trimmed, 0)[0] <= 99
  expect 100 <= key_for(trimmed, 1)[0] <= 199
  expect 200 <= key_for(trimmed, 5)[0] <= 255

  expect compile_trimmed([8], rules + [rule([between(0, 256)], 5)]) fails RuleError.range_too_wide(
    6,
    0,
    _,
    8,
  )
}

test "a rule that isn't hidden may take no entries, and then its tag goes too" {
  trimmed = compile_trimmed([16], [rule([between(1, 65_534)], 7), rule([anything()], 7)], 1)
  expect 1 <= key_for(trimmed, 0)[0] <= 65_534
  expect key_for(trimmed, 1)[0] is 0 | 65_535
  expect listing(trimmed.table) == ["**************** -> 7"]
  expect trimmed.table.encoder.tag_bits().is_empty()
  expect trimmed.table.encoder.column_widths() == [16]
}

test "max_entries judges the trimmed table" {
  rules = [rule([exactly(0)], 1), rule([exactly(255)], 2), rule([between(1, 254)], 3)]
  trimmed = compile_trimmed([8], rules)
  expect listing(trimmed.table) == ["00000000 -> 1", "11111111 -> 2", "******** -> 3"]
  expect trimmed.table.shares[2] == Share { entries: 1, blocking_entries: 0, plain_entries: 14 }
  expect compile_trimmed([8], rules, max_entries: 3) == trimmed
  expect compile_trimmed([8], rules, max_entries: 2) fails TooManyEntries { max_entries: 2 }

  expect compile([8], rules).entries.size == 5
  expect compile([8], rules, max_entries: 3) fails TooManyEntries { max_entries: 3 }
}

test "blocking entries that give a miss are kept if keys reach them" {
  trimmed = compile_trimmed([8], [rule([between(1, 254)], 3)])
  expect listing(trimmed.table) == ["00000000 -> miss", "11111111 -> miss", "******** -> 3"]
  expect trimmed.table.shares == [Share { entries: 3, blocking_entries: 2, plain_entries: 14 }]
}

test "an entry is deleted if only a contradictory tag could reach it" {
  both = any_of([Range { low: 8, high: 15 }, Range { low: 224, high: 255 }])
  rules = [rule([between(3, 200)], 1), rule([both], 2)]
  expect compile([8], rules, 1).entries.size == 3

  trimmed = compile_trimmed([8], rules, 1)
  expect tagged_ranges(trimmed.table) == [(0, 3, 200)]
  expect trimmed.table.entries.size == 2
  expect 224 <= key_for(trimmed, 1)[0] <= 255
}

test "a spare bit doesn't go to a hidden rule" {
  rules = [
    rule([exactly(6), anything()], 1),
    rule([exactly(6), between(1001, 60_000)], 2),
    rule([exactly(17), between(1000, 1999)], 3),
  ]

  untrimmed = compile([8, 16], rules, 1)
  expect tagged_ranges(untrimmed) == [(1, 1001, 60_000)] and untrimmed.entries.size == 7

  trimmed = compile_trimmed([8, 16], rules, 1)
  expect trimmed.report[1] == :hidden_by([0])
  expect tagged_ranges(trimmed.table) == [(1, 1000, 1999)] and trimmed.table.entries.size == 2
}

test "rules that test different fields can hide another between them" {
  rules = [
    rule([between(0, 7), anything()], 1),
    rule([anything(), between(0, 7)], 2),
    rule([between(8, 15), between(8, 15)], 3),
    rule([anything(), anything()], 4),
  ]

  trimmed = compile_trimmed([4, 4], rules)
  expect trimmed.report[3] == :hidden_by([0, 1, 2])
  expect trimmed.table.entries.size == 3
}

test "a thousand rules can hide one, and max_steps has an error of its own" {
  rules = List.filled_by(1024, n => rule([exactly(u64(n)), anything()], n)) + [
    rule([between(0, 1023), between(1, u64.max_value() - 1)], -1),
    rule([between(0, 1024), anything()], -2),
  ]

  trimmed = compile_trimmed([64, 64], rules)
  expect trimmed.report[1024] == :hidden_by(List.filled_by(1024, n => Size(n)))
  expect key_for(trimmed, 1025)[0] == 1024
  expect trimmed.table.entries.size == 1025

  expect compile_trimmed([64, 64], rules, max_steps: 10) fails TooManySteps { max_steps: 10 }
  expect compile_trimmed([64, 64], rules, 0, 1, 10) fails TooManySteps { max_steps: 10 }
}

expect "{TooManySteps { max_steps: 3 }}".ends_with("max_steps, which is 3")
