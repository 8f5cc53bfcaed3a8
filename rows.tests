import ./values { ValueSet }

// These regions have one field.
fn region(low: u64, high: u64) -> Region { Region { prefixes: [Prefix { low, high }] } }

type Line = (u64, u64, Int?)

fn rows_of(lines: [Line]) -> List<Row> {
  lines.map(((low, high, outcome)) => Row { region: region(low, high), outcome, rule: 1 })
}

// Blocks the values from 4 to 7.
fn blocked(later: [Line], limit: Int = 99) -> List<Line>? {
  blocking = try block(region(4, 7), rows_of(later), [], 0, limit)
  expect blocking.all(row => row.rule == 0)
  blocking.map(row => (row.region.prefixes[0].low, row.region.prefixes[0].high, row.outcome))
}

test "a region that no later row reaches is a miss" {
  expect blocked([(0, 3, 1), (8, 15, 2)]) == [(4, 7, none)]
}

test "the first later row that holds the whole region decides it" {
  expect blocked([(0, 7, 1), (5, 5, 2), (0, 15, 3)]) == [(4, 7, 1)]
}

test "later rows inside the region are repeated in order" {
  expect blocked([(5, 5, 1), (4, 5, 2)]) == [(5, 5, 1), (4, 5, 2), (4, 7, none)]
}

test "a row that an earlier one hides isn't repeated" {
  expect blocked([(4, 5, 1), (5, 5, 2)]) == [(4, 5, 1), (4, 7, none)]
}

test "rows that agree with the last one are dropped, unless they hide another" {
  expect blocked([(5, 5, 1), (6, 6, 1), (0, 15, 1)]) == [(4, 7, 1)]
  expect blocked([(5, 5, 1), (4, 5, 2), (0, 15, 1)]) == [(5, 5, 1), (4, 5, 2), (4, 7, 1)]
}

test "the search is only abandoned if the limit is sure to be passed" {
  expect blocked([(4, 4, 1), (5, 5, 2), (6, 6, 3)], 2) is none
  expect blocked([(4, 4, 1), (5, 5, 1), (6, 6, 1), (0, 7, 1)], 1) == [(4, 7, 1)]
}

// Blocks the values from 4 to 7, ahead of a row that only tests a tag for the given range.
fn blocked_before_tag(low: u64, high: u64) -> List<(List<Size>, Int?)> {
  tags = [Tag { field: 0, set: ValueSet.of([Range { low, high }]) }]
  later = [Row { region: Region { ..region(0, 15), tags: [0] }, outcome: 1, rule: 1 }]
  blocking = block(region(4, 7), later, tags, 0, 99) else panic("the limit is generous")
  blocking.map(row => (row.region.tags, row.outcome))
}

test "a tag is only repeated where the region leaves it open" {
  expect blocked_before_tag(6, 12) == [([0], 1), ([], none)]
  expect blocked_before_tag(3, 12) == [([], 1)]
  expect blocked_before_tag(9, 12) == [([], none)]
}
