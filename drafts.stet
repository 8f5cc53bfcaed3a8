// The table while it's being built. A rule's blocking rows depend on the rules after it, so it's
// built from its end, one rule at a time.

import ./rows { Region, Row, act_alike, decide, is_within }
import ./tags { Tag }
import ./work { Amount }

// One rule's rows. Most rules are nowhere near each other, and `bounds` lets a search skip them.
type Section { bounds: Region, rows: List<Row> }
  claim is_bounded_by(@rows, @bounds)
  claim @rows.size > 0 and @bounds.prefixes.size == @rows[0].region.prefixes.size

// The last section is the front of the table.
pub type Draft { sections: List<Section>, pub readonly size: Size }
  claim @size == @sections.sum(section => section.rows.size)

spec fn is_bounded_by(rows: [Row], bounds: Region) -> Bool {
  every row in rows {
    every key: List<u64> {
      if is_within(row.region.prefixes, key) { is_within(bounds.prefixes, key) }
    }
  }
}

// The outcome that the table so far gives a key.
pub spec fn Draft.outcome(self, tags: [Tag], key: [u64]) -> Int? {
  outcome_in(@sections, tags, key)
}

spec fn outcome_in(sections: [Section], tags: [Tag], key: [u64]) -> Int? {
  front = sections.last() else return none
  decide(front.rows, tags, key, outcome_in(sections[..sections.size - 1], tags, key))
}

// The rows so far, in the table's order.
pub spec fn Draft.listed(self) -> [Row] { rows_in(@sections) }

spec fn rows_in(sections: [Section]) -> [Row] {
  front = sections.last() else return []
  front.rows + rows_in(sections[..sections.size - 1])
}

pub fn Draft.new() -> Draft {
  claim result.size == 0 and result.listed().is_empty()
  claim every tags: List<Tag>, key: List<u64> { result.outcome(tags, key) is none }

  Draft { sections: [], size: 0 }
}

pub fn Draft.put_in_front(edit self, take rows: List<Row>) {
  proved require every row in rows { row.region.prefixes.size == rows[0].region.prefixes.size }
  proved require @size + rows.size <= Size.largest()
  claim @size == old @size + (old rows).size
  claim identical(@listed(), old rows + (old self).listed())
  claim every tags: List<Tag>, key: List<u64> {
    @outcome(tags, key) == decide(old rows, tags, key, (old self).outcome(tags, key))
  }

  if rows.is_empty() { return }

  @size += rows.size
  @sections.push(Section { bounds: bounds_of(rows), rows })
}

// Returns the rows that could hold a key in the region, in order.
pub fn Draft.rows_near(self, region: Region) -> List<Row> {
  proved require every row in @listed() { row.region.prefixes.size == region.prefixes.size }
  claim never panics
  claim every row in result { @listed().has(row) }
  claim every tags: List<Tag>, key: List<u64> {
    if is_within(region.prefixes, key) { decide(result, tags, key, none) == @outcome(tags, key) }
  }

  var near = List<Row>()
  for at, section in reverse @sections {
    invariant every tags: List<Tag>, key: List<u64> {
      if is_within(region.prefixes, key) {
        decide(near, tags, key, outcome_in(@sections[..at], tags, key)) == @outcome(tags, key)
      }
    }

    invariant every row in rows_in(@sections[..at]) { @listed().has(row) }

    near.append(section.rows_near(region))
  }

  near
}

// Adds up `per_test` for each comparison that `rows_near` makes, and `weigh` for each row that it
// returns.
pub fn Draft.steps_near(
  self,
  region: Region,
  per_test: Amount,
  weigh: fn(Row) -> Amount,
) -> Amount {
  proved require every row in @listed() { row.region.prefixes.size == region.prefixes.size }

  var steps = per_test.saturating_mul(@sections.size)
  for at, section in reverse @sections {
    invariant every row in rows_in(@sections[..at]) { @listed().has(row) }

    prove every row in section.rows { @listed().has(row) }
    if not section.bounds.may_meet(region) { continue }

    steps = steps.saturating_add(per_test.saturating_mul(section.rows.size))
    for row in section.rows {
      if row.region.may_meet(region) { steps = steps.saturating_add(weigh(row)) }
    }
  }

  steps
}

fn Section.rows_near(self, region: Region) -> List<Row> {
  claim every row in result { @rows.has(row) }
  claim every tags: List<Tag>, key: List<u64> {
    if is_within(region.prefixes, key) { act_alike(result, @rows, tags, key) }
  }

  if not @bounds.may_meet(region) { return [] }

  var near = List<Row>()
  for at, row in @rows {
    prove identical(@rows[..at + 1], @rows[..at] + [row])
    if row.region.may_meet(region) { near.push(row) }
  }

  near
}

pub fn Draft.rows(self) -> List<Row> {
  claim result.size == @size and identical(result, @listed())
  claim every tags: List<Tag>, key: List<u64> {
    decide(result, tags, key, none) == @outcome(tags, key)
  }

  var all = List<Row>()
  for at, section in reverse @sections {
    invariant all.size == @sections[at..].sum(each => each.rows.size)
    invariant every tags: List<Tag>, key: List<u64> {
      decide(all, tags, key, outcome_in(@sections[..at], tags, key)) == @outcome(tags, key)
    }

    all.extend(section.rows)
  }

  all
}

fn bounds_of(rows: [Row]) -> Region {
  require not rows.is_empty()
  require rows.all(row => row.region.prefixes.size == rows[0].region.prefixes.size)
  claim is_bounded_by(rows, result) and result.prefixes.size == rows[0].region.prefixes.size

  var bounds = copy rows[0].region.prefixes
  for row in rows {
    bounds = List.filled_by(bounds.size, field => bounds[field].joined(row.region.prefixes[field]))
  }

  Region { prefixes: bounds }
}
