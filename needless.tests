import ./fixtures { Line, line_of, row_of, rows_of, tag_for }

fn sifted(rows: [Row], tags: [Tag] = []) -> List<Line> {
  var work = Work.new(1 << 40)
  needed_rows(rows, tags, 1, edit work).map(row => line_of(row))
}

fn needed(lines: [Line]) -> List<Line> { sifted(rows_of(lines)) }

test "a row that no key reaches is deleted" {
  expect needed([(0, 3, 1), (4, 7, 2), (0, 7, 3)]) == [(0, 3, 1), (4, 7, 2)]
}

test "a row is deleted if the rows below give its keys the same outcome" {
  expect needed([(0, 7, 1), (0, 15, 1)]) == [(0, 15, 1)]
  expect needed([(0, 3, 1), (0, 7, 2), (0, 15, 1)]).size == 3
}

test "of two rows that each make the other needless, one stays" {
  expect needed([(0, 7, 1), (0, 7, 1)]) == [(0, 7, 1)]
}

test "a miss is an outcome like any other" {
  expect needed([(0, 0, none), (0, 7, 1), (8, 8, none)]) == [(0, 0, none), (0, 7, 1)]
}

test "a row that was only needed against a needless one is deleted too" {
  expect needed([(0, 7, none), (0, 3, 1)]).is_empty()
}

test "a key can't lack a tag that its field gives it" {
  expect sifted([row_of((0, 15, 1), [0]), row_of((4, 7, 2))], [tag_for(3, 12)]) == [(0, 15, 1)]
  expect sifted([row_of((0, 15, 1), [0]), row_of((4, 7, 2))], [tag_for(5, 12)]).size == 2
}

test "the tags that are left are numbered afresh" {
  tags = [tag_for(1, 2), tag_for(3, 4), tag_for(5, 6), tag_for(7, 8)]
  kept = without_unused_tags([row_of((0, 15, 1), [3]), row_of((0, 15, 2), [1])], tags)
  expect kept.tags == [tag_for(3, 4), tag_for(7, 8)]
  expect kept.rows.map(row => row.region.tags) == [[1], [0]]
}
