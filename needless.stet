// Deletes the rows that decide no key, and the tags that no row is then left to test.

import ./index { Index }
import ./rows { Region, Row }
import ./search { search }
import ./tags { Tag }
import ./values { Range, ValueSet }
import ./work { Work }
import ./zones { Zone, bytes_per_range }

// The rows that are being sifted, and the keys that each holds. `is_kept` is true for a row until
// it's found to be needless.
data Sieve { rows: [Row], zones: List<Zone>, index: Index, is_kept: List<Bool> }

// Works from the last row to the first. A row that's kept has a key that no earlier row holds, so
// deleting earlier rows can't make it needless, and one pass is enough.
pub fn needed_rows(rows: [Row], tags: [Tag], field_count: Size, edit work: Work) -> List<Row> {
  var zones = List<Zone>()
  for row in rows { zones.push(zone_of(row.region, tags, edit work)) }

  index = Index.of(zones, field_count, edit work)
  var sieve = Sieve { rows, zones, index, is_kept: List.filled(rows.size, true) }
  for at in reverse 0..rows.size { sieve.is_kept[at] = sieve.is_needed(at, edit work) }

  var kept = List<Row>()
  for at, row in rows {
    if sieve.is_kept[at] { kept.push(row) }
  }

  kept
}

// A tag is read as the set that it stands for, so no key has a bit that contradicts its field.
fn zone_of(region: Region, tags: [Tag], edit work: Work) -> Zone {
  var sets =
    region.prefixes.map(prefix => ValueSet.of([Range { low: prefix.low, high: prefix.high }]))
  for wanted in region.tags {
    tag = tags[wanted]
    sets[tag.field] = sets[tag.field].intersection(tag.set)
  }

  zone = Zone.of(sets)
  work.keep(zone.size(), bytes_per_range)
  zone
}

// Whether some key reaches this row, and would get another outcome without it. A row may overlap
// thousands of others, so the cheap ways to settle that come first.
fn Sieve.is_needed(self, at: Size, edit work: Work) -> Bool {
  zone = @zones[at]
  outcome = @rows[at].outcome
  :uncovered(key) = search(zone, @zones, @index, edit work, n => n < at) else return false

  below = @index.holders(key, @zones, edit work, n => n > at and @is_kept[n])
  next = if below.min() is some(n) { @rows[n].outcome } else { none }
  if next != outcome { return true }

  // None of this row's keys could get past a row that has them all.
  work.spend(below.size, zone.size())
  last = below.filter(n => @zones[n].contains(zone)).min()
  for enough in [1, Size.largest()] {
    rivals = @index.near(zone.bounds, @zones, edit work, n => {
      at < n <= (last else n) and @is_kept[n] and @rows[n].outcome != outcome
    }, enough)

    for rival in rivals {
      if @falls_to(rival, at, zone.intersection(@zones[rival], edit work), edit work) {
        return true
      }
    }
  }

  last is none and outcome is not none and @falls_to(@rows.size, at, zone, edit work)
}

// Whether some key in the zone gets as far as row `at`, and then isn't given that row's outcome by
// any other row before `end`.
fn Sieve.falls_to(self, end: Size, at: Size, zone: Zone, edit work: Work) -> Bool {
  search(zone, @zones, @index, edit work, n => {
    n < at or (at < n < end and @is_kept[n] and @rows[n].outcome == @rows[at].outcome)
  }) is :uncovered(_)
}

// Returns the rows and the tags that they test, which keep their order but are numbered afresh.
pub fn without_unused_tags(rows: [Row], tags: [Tag]) -> (List<Row>, List<Tag>) {
  var is_tested = List.filled(tags.size, false)
  for row in rows {
    for tag in row.region.tags { is_tested[tag] = true }
  }

  var used = List<Tag>(), numbers = List<Size>()
  for at, tag in tags {
    numbers.push(used.size)
    if is_tested[at] { used.push(tag) }
  }

  renumbered = rows.map(row => {
    Row { ..row, region: Region { ..row.region, tags: row.region.tags.map(tag => numbers[tag]) } }
  })

  (renumbered, used)
}
