// The table while it's being built. A rule's blocking rows depend on the rules after it, so it's
// built from its end, one rule at a time.

import ./rows { Region, Row }

// One rule's rows. Most rules are nowhere near each other, and `bounds` lets a search skip them.
type Section { bounds: Region, rows: List<Row> }

// The last section is the front of the table.
pub type Draft { sections: List<Section>, pub readonly size: Size }

pub fn Draft.new() -> Draft { Draft { sections: [], size: 0 } }

pub fn Draft.put_in_front(edit self, take rows: List<Row>) {
  if rows.is_empty() { return }

  @size += rows.size
  @sections.push(Section { bounds: bounds_of(rows), rows })
}

// Returns the rows that could hold a key in the region, in order.
pub fn Draft.rows_near(self, region: Region) -> List<Row> {
  var near = List<Row>()
  for section in reverse @sections {
    if section.bounds.may_meet(region) {
      near.append(section.rows.filter(row => row.region.may_meet(region)))
    }
  }

  near
}

pub fn Draft.rows(self) -> List<Row> {
  var all = List<Row>()
  for section in reverse @sections { all.extend(section.rows) }
  all
}

fn bounds_of(rows: [Row]) -> Region {
  require not rows.is_empty()

  var bounds = copy rows[0].region.prefixes
  for row in rows {
    bounds = List.filled_by(bounds.size, field => bounds[field].joined(row.region.prefixes[field]))
  }

  Region { prefixes: bounds }
}
