// Deletes the rows that decide no key, and the tags that no row is then left to test.

part proofs/needless

import ./index { Index }
import ./rows { Region, Row, are_in_order, are_valid, decide, is_within, rows_of_rule }
import ./search { search }
import ./tags { Tag, has_tags }
import ./values { Range, ValueSet, in_sets }
import ./work { Work }
import ./zones { Zone, have_fields }

// The rows that are being sifted, and the keys that each holds. `is_kept` is true for a row until
// it's found to be needless.
data Sieve { rows: [Row], zones: [Zone], index: Index, is_kept: List<Bool> }
  where is_kept.size == rows.size

// Rows, and the tags that they refer to by number.
pub data TaggedRows { rows: List<Row>, tags: List<Tag> }

// The key's first match is this row, and the rows after it would give it another outcome.
pub spec fn depends_on(rows: [Row], at: Int, tags: [Tag], key: [u64]) -> Bool {
  0 <= at < rows.size
    and rows[at].region.holds(tags, key)
    and (every n in 0..at { not rows[n].region.holds(tags, key) })
    and decide(rows[at + 1..], tags, key, none) != rows[at].outcome
}

pub spec fn are_all_needed(rows: [Row], tags: [Tag]) -> Bool {
  every at in 0..rows.size {
    any key: List<u64> { depends_on(rows, at, tags, key) }
  }
}

// Works from the last row to the first. A row that's kept has a key that no earlier row holds, so
// deleting earlier rows can't make it needless, and one pass is enough.
pub fn needed_rows(rows: [Row], tags: [Tag], field_count: Size, edit work: Work) -> List<Row> {
  proved require work.is_limited and are_valid(rows, field_count, tags) and are_in_order(rows)
  claim never panics except ["deep recursion"]
  claim terminates
  claim if succeeds { are_all_needed(result, tags) }
  claim if succeeds {
    every key: List<u64> {
      decide(result, tags, key, none) == decide(rows, tags, key, none)
    }
  }

  claim if succeeds {
    result.size <= rows.size
      and are_in_order(result)
      and (every row in result { rows.has(row) })
      and every rule: Size { rows_of_rule(result, rule) <= rows_of_rule(rows, rule) }
  }

  var zones = List<Zone>()
  for at, row in rows {
    invariant are_zones_of(zones, rows[..at], tags) and have_fields(zones, field_count)

    zones.push(zone_of(row.region, tags, edit work))
  }

  index = Index.of(zones, field_count, edit work)
  var sieve = Sieve { rows, zones, index, is_kept: List.filled(rows.size, true) }
  for at in reverse 0..rows.size {
    // Each row so far is kept exactly if some key needs it.
    invariant every done in at..rows.size { is_settled(rows, zones, sieve.is_kept, done) }

    spec before = sieve.is_kept
    sieve.is_kept[at] = sieve.is_needed(at, edit work)
    prove every done in at..rows.size { is_settled(rows, zones, sieve.is_kept, done) } by {
      needs_follow_later_rows(rows, zones, before, sieve.is_kept, done)
    }
  }

  var kept = List<Row>()
  for at, row in rows {
    invariant identical(
      kept + kept_from(rows, sieve.is_kept, at),
      kept_from(rows, sieve.is_kept, 0),
    )

    if sieve.is_kept[at] { kept.push(row) }
  }

  prove identical(kept, kept_from(rows, sieve.is_kept, 0))
  proof kept_rows_are_some_of_them(rows, sieve.is_kept, 0)
  prove every key: List<u64> {
    decide(kept, tags, key, none) == decide(rows, tags, key, none)
  } by {
    kept_rows_decide_alike(rows, zones, sieve.is_kept, 0, tags, key)
  }

  prove every at in 0..kept.size {
    any key: List<u64> { depends_on(kept, at, tags, key) }
  } by {
    kept_row_is_needed(rows, zones, sieve.is_kept, 0, tags, at)
  }

  kept
}

// A tag is read as the set that it stands for, so no key has a bit that contradicts its field.
fn zone_of(region: Region, tags: [Tag], edit work: Work) -> Zone {
  proved require region.is_valid(region.prefixes.size, tags)
  claim if succeeds {
    result.sets.size == region.prefixes.size
      and every key: List<u64> { result.holds(key) == region.holds(tags, key) }
  }

  var sets =
    region.prefixes.map(prefix => ValueSet.of([Range { low: prefix.low, high: prefix.high }]))
  for at, wanted in region.tags {
    invariant sets.size == region.prefixes.size and every key: List<u64> {
      in_sets(sets, key)
        == (is_within(region.prefixes, key) and has_tags(tags, region.tags[..at], key))
    }

    tag = tags[wanted]
    sets[tag.field] = sets[tag.field].intersection(tag.set)
  }

  zone = Zone.of(sets)
  work.keep(1, zone.bytes())
  zone
}

fn Sieve.is_kept_after(self, at: Size, n: Size) -> Bool { at < n < @rows.size and @is_kept[n] }

// Whether some key reaches this row, and would get another outcome without it. A row may overlap
// thousands of others, so the cheap ways to settle that come first.
fn Sieve.is_needed(self, at: Size, edit work: Work) -> Bool {
  proved require work.is_limited and at < @zones.size and @is_valid(@zones[at].sets.size)
  claim if succeeds {
    result == any key: List<u64> { needs(@rows, @zones, @is_kept, at, key) }
  }

  zone = @zones[at]
  outcome = @rows[at].outcome
  :uncovered(key) = search(zone, @zones, @index, edit work, n => n < at) else return false

  below = @index.holders(key, @zones, edit work, n => @is_kept_after(at, n))
  next = if below.min() is some(n) { @rows[n].outcome } else { none }
  prove next == outcome or needs(@rows, @zones, @is_kept, at, key)
  if next != outcome { return true }

  // None of this row's keys could get past a row that has them all.
  work.spend(below.size, zone.size())
  last = below.filter(n => @zones[n].contains(zone)).min()
  if @has_rival(at, last, 1, edit work) or @has_rival(at, last, Size.largest(), edit work) {
    return true
  }

  last is none and outcome is not none and @falls_to(@rows.size, at, zone, edit work)
}

// Whether some key of this row would fall to a later one with another outcome, up to row `last`. It
// may stop looking once it has tried `enough` rows.
fn Sieve.has_rival(self, at: Size, last: Size?, enough: Size, edit work: Work) -> Bool {
  proved require work.is_limited and at < @zones.size and @is_valid(@zones[at].sets.size)
  claim if succeeds and result {
    any key: List<u64> { needs(@rows, @zones, @is_kept, at, key) }
  }

  claim if succeeds and not result and enough == Size.largest() {
    every n in at + 1..@rows.size, key: List<u64> { n > (last else n) or not @loses_to(n, at, key) }
  }

  zone = @zones[at]
  rivals = @index.near(zone.bounds, @zones, edit work, n => {
    @is_kept_after(at, n) and n <= (last else n) and @rows[n].outcome != @rows[at].outcome
  }, enough)

  for done, rival in rivals {
    invariant every n in rivals[..done], key: List<u64> { not @loses_to(n, at, key) }

    if @falls_to(rival, at, zone.intersection(@zones[rival], edit work), edit work) { return true }
  }

  false
}

// Whether some key in the zone gets as far as row `at`, and then isn't given that row's outcome by
// any other row before `end`.
fn Sieve.falls_to(self, end: Size, at: Size, zone: Zone, edit work: Work) -> Bool {
  proved require work.is_limited and at < end <= @rows.size and @is_valid(zone.sets.size)
  claim if succeeds {
    result == any key: List<u64> {
      zone.holds(key)
        and gets_to(@zones, at, key)
        and not is_given(@rows[at].outcome, @rows, @zones, @is_kept, at + 1, end, key)
    }
  }

  search(zone, @zones, @index, edit work, n => {
    n < at or (@is_kept_after(at, n) and n < end and @rows[n].outcome == @rows[at].outcome)
  }) is :uncovered(_)
}

pub spec fn are_all_tested(tags: [Tag], rows: [Row]) -> Bool {
  every n in 0..tags.size {
    any row in rows, tag in row.region.tags { tag == n }
  }
}

// The rows differ only in their tags' numbers.
pub spec fn is_renumbered(row: Row, tags: [Tag], original: Row, original_tags: [Tag]) -> Bool {
  row.outcome == original.outcome
    and row.rule == original.rule
    and row.is_blocking == original.is_blocking
    and identical(row.region.prefixes, original.region.prefixes)
    and (every tag in row.region.tags { tag < tags.size })
    and every key: List<u64> {
      row.region.holds(tags, key) == original.region.holds(original_tags, key)
    }
}

// Returns the rows and the tags that they test, which keep their order but are numbered afresh.
pub fn without_unused_tags(rows: [Row], tags: [Tag]) -> TaggedRows {
  proved require every row in rows, tag in row.region.tags { tag < tags.size }
  claim never panics
  claim result.tags.size <= tags.size and every tag in result.tags { tags.has(tag) }
  claim are_all_tested(result.tags, result.rows)
  claim result.rows.size == rows.size
    and every at, row in rows { is_renumbered(result.rows[at], result.tags, row, tags) }

  is_tested = tested_among(tags.size, rows)
  var used = List<Tag>(), numbers = List<Size>()
  for at, tag in tags {
    invariant numbers.size == at and used.size <= at and every each in used { tags.has(each) }
    invariant every n in 0..at {
      if is_tested[n] {
        numbers[n] < used.size and identical(used[numbers[n]], tags[n])
      }
    }

    invariant every place in 0..used.size {
      any n in 0..at { is_tested[n] and numbers[n] == place }
    }

    numbers.push(used.size)
    if is_tested[at] { used.push(tag) }
  }

  renumbered = rows.map(row => with_numbers(row, numbers))
  prove every at, row in rows { is_renumbered(renumbered[at], used, row, tags) } by {
    numbers_stand_for_tags(renumbered[at], used, row, tags, numbers)
  }

  prove every at, row in rows {
    every place, tag in row.region.tags { renumbered[at].region.tags[place] == numbers[tag] }
  }

  TaggedRows { rows: renumbered, tags: used }
}

fn tested_among(tag_count: Size, rows: [Row]) -> List<Bool> {
  proved require every row in rows, tag in row.region.tags { tag < tag_count }
  claim result.size == tag_count and every n in 0..tag_count {
    result[n] == any row in rows, tag in row.region.tags { tag == n }
  }

  var is_tested = List.filled(tag_count, false)
  for tag in rows.flat_map(row => row.region.tags) { is_tested[tag] = true }
  is_tested
}

fn with_numbers(row: Row, numbers: [Size]) -> Row {
  Row { ..row, region: Region { ..row.region, tags: row.region.tags.map(tag => numbers[tag]) } }
}
