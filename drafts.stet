// The table while it's being built. A rule's blocking rows depend on the rules after it, so it's
// built from its end, one rule at a time.

import ./later { Later }
import ./rows { Region, Row, bounds_of, decide, is_bounded_by, is_within }
import ./runs { Run, add_rows, rows_in, runs_of }
import ./tags { Tag }

// One rule's rows. Most rules are nowhere near each other, and `bounds` lets a search skip them.
type Section { bounds: Region, runs: List<Run> }
  claim is_bounded_by(rows_in(@runs), @bounds)
  claim rows_in(@runs).size > 0 and @bounds.prefixes.size == rows_in(@runs)[0].region.prefixes.size

// The last section is the front of the table.
pub type Draft { sections: List<Section>, pub readonly size: Size }
  claim @size == @sections.sum(section => rows_in(section.runs).size)

// The outcome that the table so far gives a key.
pub spec fn Draft.outcome(self, tags: [Tag], key: [u64]) -> Int? {
  outcome_in(@sections, tags, key)
}

spec fn outcome_in(sections: [Section], tags: [Tag], key: [u64]) -> Int? {
  front = sections.last() else return none
  decide(rows_in(front.runs), tags, key, outcome_in(sections[..sections.size - 1], tags, key))
}

// The rows so far, in the table's order.
pub spec fn Draft.listed(self) -> [Row] { listed_in(@sections) }

spec fn listed_in(sections: [Section]) -> [Row] {
  front = sections.last() else return []
  rows_in(front.runs) + listed_in(sections[..sections.size - 1])
}

pub fn Draft.new() -> Draft {
  claim result.size == 0 and result.listed().is_empty()
  claim every tags: List<Tag>, key: List<u64> { result.outcome(tags, key) is none }

  Draft { sections: [], size: 0 }
}

pub fn Draft.put_in_front(edit self, rows: [Row]) {
  proved require every row in rows { row.region.prefixes.size == rows[0].region.prefixes.size }
  proved require @size + rows.size <= Size.largest()
  claim @size == old @size + rows.size
  claim identical(@listed(), rows + (old self).listed())
  claim every tags: List<Tag>, key: List<u64> {
    @outcome(tags, key) == decide(rows, tags, key, (old self).outcome(tags, key))
  }

  if rows.is_empty() { return }

  @size += rows.size
  @sections.push(Section { bounds: bounds_of(rows), runs: runs_of(rows) })
}

pub fn Draft.section_count(self) -> Size { @sections.size }

// Returns the rows of the rules that could hold a key in the region.
pub fn Draft.near(self, region: Region) -> Later {
  proved require every row in @listed() { row.region.prefixes.size == region.prefixes.size }
  claim every row in rows_in(result.runs) { @listed().has(row) }
  claim every tags: List<Tag>, key: List<u64> {
    if is_within(region.prefixes, key) { result.outcome(tags, key) == @outcome(tags, key) }
  }

  var near = List<Run>()
  for at, section in reverse @sections {
    invariant every tags: List<Tag>, key: List<u64> {
      if is_within(region.prefixes, key) {
        decide(rows_in(near), tags, key, outcome_in(@sections[..at], tags, key))
          == @outcome(tags, key)
      }
    }

    invariant every row in rows_in(near) + listed_in(@sections[..at]) { @listed().has(row) }

    if section.bounds.may_meet(region) { near.extend(section.runs) }
  }

  Later { runs: near }
}

pub fn Draft.rows(self) -> List<Row> {
  claim result.size == @size and identical(result, @listed())
  claim every tags: List<Tag>, key: List<u64> {
    decide(result, tags, key, none) == @outcome(tags, key)
  }

  var all = List<Row>()
  for at, section in reverse @sections {
    invariant all.size == @sections[at..].sum(each => rows_in(each.runs).size)
    invariant every tags: List<Tag>, key: List<u64> {
      decide(all, tags, key, outcome_in(@sections[..at], tags, key)) == @outcome(tags, key)
    }

    add_rows(edit all, section.runs)
  }

  all
}
