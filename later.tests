import random
import ./fixtures { Line, line_of, region, row_of, rows_of, tag_for }
import ./prefixes { Prefix }
import ./runs { runs_of }

// Blocks the values from 4 to 7.
fn blocked(later: [Line], limit: Count = 99) -> List<Line>? {
  blocking = try block(region(4, 7), Later { runs: runs_of(rows_of(later)) }, [], 0, limit)
  expect blocking.all(row => row.rule == 0)
  blocking.map(row => line_of(row))
}

test "a region that no later row reaches is a miss" {
  expect blocked([(0, 3, 1), (8, 15, 2)]) == [(4, 7, none)]
}

test "the first later row that holds the whole region decides it" {
  expect blocked([(0, 7, 1), (5, 5, 2), (0, 15, 3)]) == [(4, 7, 1)]
}

test "later rows inside the region are repeated in order" {
  expect blocked([(5, 5, 1), (4, 5, 2)]) == [(5, 5, 1), (4, 5, 2), (4, 7, none)]
}

test "a row that an earlier one hides isn't repeated" {
  expect blocked([(4, 5, 1), (5, 5, 2)]) == [(4, 5, 1), (4, 7, none)]
}

test "rows that agree with the last one are dropped, unless they hide another" {
  expect blocked([(5, 5, 1), (6, 6, 1), (0, 15, 1)]) == [(4, 7, 1)]
  expect blocked([(5, 5, 1), (4, 5, 2), (0, 15, 1)]) == [(5, 5, 1), (4, 5, 2), (4, 7, 1)]
}

test "the search is only abandoned if the limit is sure to be passed" {
  expect blocked([(4, 4, 1), (5, 5, 2), (6, 6, 3)], 2) is none
  expect blocked([(4, 4, 1), (5, 5, 1), (6, 6, 1), (0, 7, 1)], 1) == [(4, 7, 1)]
}

// Blocks the values from 4 to 7, ahead of a row that only tests a tag for the given range.
fn blocked_before_tag(low: u64, high: u64) -> List<(List<Size>, Int?)> {
  tags = [tag_for(low, high)]
  later = [row_of((0, 15, 1), [0])]
  blocking = block(region(4, 7), Later { runs: runs_of(later) }, tags, 0, 99)
    else panic("the limit is generous")
  blocking.map(row => (row.region.tags, row.outcome))
}

test "a tag is only repeated where the region leaves it open" {
  expect blocked_before_tag(6, 12) == [([0], 1), ([], none)]
  expect blocked_before_tag(3, 12) == [([], 1)]
  expect blocked_before_tag(9, 12) == [([], none)]
}

// Most are small, and most have the same outcome, as in a list.
fn random_lines(edit rng: random.Rng, count: Size) -> List<Line> {
  List.filled_by(count, _ => {
    low = u64(rng.below(4096))
    prefix = Prefix.around(low, low ^ u64(rng.below(1 << rng.below(8))))
    (prefix.low, prefix.high, if rng.below(50) == 0 { none } else { 1 })
  })
}

test "bundled rows are blocked just as loose ones are" (seed: u64) {
  var rng = random.new(seed)
  rows = rows_of(random_lines(edit rng, 257 + rng.below(100)))
  fallback = if rng.below(2) == 0 { none } else { 1 }
  bundled = Later { runs: runs_of(rows), fallback }
  loose = Later { runs: rows.flat_map(row => runs_of([row])), fallback }
  expect bundled.runs.size == 1 and loose.runs.size == rows.size

  for (low, high, _) in random_lines(edit rng, 10) + [(0, 4095, none)] {
    expect block(region(low, high), bundled, [], 0, 999)
      == block(region(low, high), loose, [], 0, 999)
  }
}
