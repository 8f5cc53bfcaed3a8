// Makes sets, tags and rows for the tests of the package's inner modules.

import ./prefixes { Prefix }
import ./rows { Region, Row }
import ./tags { Tag }
import ./values { Range, ValueSet }

pub fn set_between(low: u64, high: u64) -> ValueSet { ValueSet.of([Range { low, high }]) }

// The tags, regions and rows below have one field.

pub fn tag_for(low: u64, high: u64) -> Tag { Tag { field: 0, set: set_between(low, high) } }

pub fn region(low: u64, high: u64) -> Region { Region { prefixes: [Prefix { low, high }] } }

// A row's lowest value, its highest value and its outcome.
pub type Line = (u64, u64, Int?)

pub fn row_of(line: Line, take tags: List<Size> = []) -> Row {
  (low, high, outcome) = line
  Row { region: Region { ..region(low, high), tags }, outcome, rule: 1 }
}

pub fn rows_of(lines: [Line]) -> List<Row> { lines.map(line => row_of(line)) }

pub fn line_of(row: Row) -> Line {
  (row.region.prefixes[0].low, row.region.prefixes[0].high, row.outcome)
}
