part of needless

spec fn are_zones_of(zones: [Zone], rows: [Row], tags: [Tag]) -> Bool {
  zones.size == rows.size and every at, row in rows {
    every key: List<u64> { zones[at].holds(key) == row.region.holds(tags, key) }
  }
}

spec fn Sieve.is_valid(self, field_count: Int) -> Bool {
  @rows.size == @zones.size == @is_kept.size and @index.is_index_of(@zones, field_count)
}

spec fn gets_to(zones: [Zone], at: Int, key: [u64]) -> Bool {
  every n, zone in zones { n >= at or not zone.holds(key) }
}

spec fn catches(zones: [Zone], is_kept: [Bool], at: Int, key: [u64]) -> Bool {
  0 <= at < min(zones.size, is_kept.size) and is_kept[at] and zones[at].holds(key)
}

// Some kept row from `start` up to `end` holds the key, and has this outcome.
spec fn is_given(
  outcome: Int?,
  rows: [Row],
  zones: [Zone],
  is_kept: [Bool],
  start: Int,
  end: Int,
  key: [u64],
) -> Bool {
  any n, row in rows {
    start <= n < end and catches(zones, is_kept, n, key) and row.outcome == outcome
  }
}

// From `start` on, the key comes to a row with another outcome, or to a miss, before it's given
// this one.
spec fn is_denied(
  outcome: Int?,
  rows: [Row],
  zones: [Zone],
  is_kept: [Bool],
  start: Int,
  key: [u64],
) -> Bool {
  (outcome is not none and not is_given(outcome, rows, zones, is_kept, start, rows.size, key))
    or any n, row in rows {
      n >= start
        and catches(zones, is_kept, n, key)
        and row.outcome != outcome
        and not is_given(outcome, rows, zones, is_kept, start, n, key)
    }
}

spec fn needs(rows: [Row], zones: [Zone], is_kept: [Bool], at: Int, key: [u64]) -> Bool {
  0 <= at < min(rows.size, zones.size)
    and zones[at].holds(key)
    and gets_to(zones, at, key)
    and is_denied(rows[at].outcome, rows, zones, is_kept, at + 1, key)
}

// The key gets to row `at`, and without it would come to row n, whose outcome is another.
spec fn Sieve.loses_to(self, n: Int, at: Int, key: [u64]) -> Bool {
  0 <= at < n < min(@rows.size, @zones.size)
    and @zones[at].holds(key)
    and gets_to(@zones, at, key)
    and catches(@zones, @is_kept, n, key)
    and @rows[n].outcome != @rows[at].outcome
    and not is_given(@rows[at].outcome, @rows, @zones, @is_kept, at + 1, n, key)
}

spec fn is_settled(rows: [Row], zones: [Zone], is_kept: [Bool], at: Int) -> Bool {
  0 <= at < is_kept.size
    and is_kept[at] == any key: List<u64> { needs(rows, zones, is_kept, at, key) }
}

proof fn needs_follow_later_rows(rows: [Row], zones: [Zone], a: [Bool], b: [Bool], at: Int) {
  require 0 <= at and a.size == b.size and every n in at + 1..a.size { a[n] == b[n] }
  claim every key: List<u64> {
    needs(rows, zones, a, at, key) == needs(rows, zones, b, at, key)
  }
}

spec fn kept_from(rows: [Row], is_kept: [Bool], start: Int) -> [Row] {
  decreases rows.size - start

  if not 0 <= start < min(rows.size, is_kept.size) { return [] }
  if is_kept[start] {
    [rows[start]] + kept_from(rows, is_kept, start + 1)
  } else {
    kept_from(rows, is_kept, start + 1)
  }
}

proof fn kept_rows_are_some_of_them(rows: [Row], is_kept: [Bool], start: Int) {
  require 0 <= start <= rows.size and is_kept.size == rows.size and are_in_order(rows)
  decreases rows.size - start

  spec kept = kept_from(rows, is_kept, start)
  claim kept.size <= rows.size - start and every row in kept { rows.has(row) }
  claim are_in_order(kept) and (kept.is_empty() or rows[start].rule <= kept[0].rule)
  claim every rule: Size {
    rows_of_rule(kept, rule) <= rows_of_rule(rows[start..], rule)
  }

  if start < rows.size { kept_rows_are_some_of_them(rows, is_kept, start + 1) }
}

proof fn denied_is_decided_otherwise(
  outcome: Int?,
  rows: [Row],
  zones: [Zone],
  is_kept: [Bool],
  start: Int,
  tags: [Tag],
  key: List<u64>,
) {
  require 0 <= start <= rows.size and is_kept.size == rows.size and are_zones_of(zones, rows, tags)
  decreases rows.size - start
  claim is_denied(outcome, rows, zones, is_kept, start, key)
    == (decide(kept_from(rows, is_kept, start), tags, key, none) != outcome)

  if start < rows.size {
    denied_is_decided_otherwise(outcome, rows, zones, is_kept, start + 1, tags, key)
  }
}

proof fn kept_rows_decide_alike(
  rows: [Row],
  zones: [Zone],
  is_kept: [Bool],
  start: Int,
  tags: [Tag],
  key: List<u64>,
) {
  require 0 <= start <= rows.size and is_kept.size == rows.size and are_zones_of(zones, rows, tags)
  require gets_to(zones, start, key)
    and every at in 0..rows.size { is_settled(rows, zones, is_kept, at) }
  decreases rows.size - start
  claim decide(kept_from(rows, is_kept, start), tags, key, none)
    == decide(rows[start..], tags, key, none)

  if start == rows.size { return }
  if zones[start].holds(key) {
    denied_is_decided_otherwise(rows[start].outcome, rows, zones, is_kept, start + 1, tags, key)
  } else {
    kept_rows_decide_alike(rows, zones, is_kept, start + 1, tags, key)
  }
}

proof fn kept_row_is_needed(
  rows: [Row],
  zones: [Zone],
  is_kept: [Bool],
  start: Int,
  tags: [Tag],
  place: Int,
) {
  require 0 <= start <= rows.size and is_kept.size == rows.size and are_zones_of(zones, rows, tags)
  require every at in 0..rows.size { is_settled(rows, zones, is_kept, at) }
  require 0 <= place < kept_from(rows, is_kept, start).size
  decreases rows.size - start

  spec kept = kept_from(rows, is_kept, start)
  claim any key: List<u64> {
    gets_to(zones, start, key) and depends_on(kept, place, tags, key)
  }

  if not is_kept[start] {
    kept_row_is_needed(rows, zones, is_kept, start + 1, tags, place)
  } else if place == 0 {
    prove every key: List<u64> {
      if needs(rows, zones, is_kept, start, key) {
        gets_to(zones, start, key) and depends_on(kept, place, tags, key)
      }
    } by {
      denied_is_decided_otherwise(rows[start].outcome, rows, zones, is_kept, start + 1, tags, key)
    }
  } else {
    kept_row_is_needed(rows, zones, is_kept, start + 1, tags, place - 1)
  }
}

proof fn numbers_stand_for_tags(
  row: Row,
  tags: [Tag],
  original: Row,
  original_tags: [Tag],
  numbers: [Size],
) {
  require row.outcome == original.outcome
    and row.rule == original.rule
    and row.is_blocking == original.is_blocking
  require identical(row.region.prefixes, original.region.prefixes)
  require row.region.tags.size == original.region.tags.size and numbers.size == original_tags.size
  require every place, tag in original.region.tags {
    tag < numbers.size
      and row.region.tags[place] == numbers[tag]
      and numbers[tag] < tags.size
      and identical(tags[numbers[tag]], original_tags[tag])
  }

  claim is_renumbered(row, tags, original, original_tags)
}
