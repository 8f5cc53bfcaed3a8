// A zone is the keys that a rule or a row holds, in a form that can be cut up exactly.

import ./counts { Count }
import ./values { Range, ValueSet, in_sets }
import ./work { Work }

// The keys whose every field is in that field's set. `bounds` has each set's lowest and highest
// value, which run backward if it's empty.
pub type Zone { pub readonly sets: List<ValueSet>, pub readonly bounds: List<Range> }
  claim @bounds.size == @sets.size
    and every field, set in @sets { are_ends_of(@bounds[field], set) }

spec fn are_ends_of(bounds: Range, set: ValueSet) -> Bool {
  (set.ranges.is_empty() or set.has(bounds.low)) and every value: u64 {
    if set.has(value) { bounds.low <= value <= bounds.high }
  }
}

pub spec fn Zone.holds(self, key: [u64]) -> Bool { in_sets(@sets, key) }

pub spec fn in_bounds(bounds: [Range], key: [u64]) -> Bool {
  key.size == bounds.size
    and every field in 0..key.size { bounds[field].low <= key[field] <= bounds[field].high }
}

pub spec fn have_fields(zones: [Zone], field_count: Int) -> Bool {
  every zone in zones { zone.sets.size == field_count }
}

pub const no_values = Range { low: u64.max_value(), high: 0 }

// About what a zone takes in memory, with the room that its lists have to grow.
const bytes_per_field = 48
const bytes_per_range = 32

// What it takes to make a zone, for each of its ranges.
const steps_per_range_made = 100

pub fn Zone.of(take sets: List<ValueSet>) -> Zone {
  claim identical(result.sets, old sets)

  Zone { bounds: sets.map(set => bounds_of(set)), sets }
}

fn bounds_of(set: ValueSet) -> Range {
  claim are_ends_of(result, set)

  first = set.ranges.first() else return no_values
  Range { low: first.low, high: set.ranges[set.ranges.size - 1].high }
}

// Counts the ranges, which time follows. An empty set and the zone itself count too.
pub fn Zone.size(self) -> Count {
  claim result >= 1

  var size: Count = 1
  for set in @sets { size = size.saturating_add(max(set.ranges.size, 1)) }
  size
}

pub fn Zone.bytes(self) -> Count {
  @size().saturating_mul(bytes_per_range).saturating_add((@sets.size + 1) * bytes_per_field)
}

// Returns none if the zone has no keys.
pub fn Zone.lowest_key(self) -> List<u64>? {
  claim if result is some(key) {
    @holds(key)
  } else {
    every key: List<u64> { not @holds(key) }
  }

  if @sets.any(set => set.ranges.is_empty()) { return none }
  @bounds.map(range => range.low)
}

// Returns a key well inside the zone, away from the ends and round numbers that rules tend to name.
pub fn Zone.inner_key(self) -> List<u64>? {
  claim if result is some(key) { @holds(key) }

  if @sets.any(set => set.ranges.is_empty()) { return none }
  @sets.map(set => inner_value(set))
}

fn inner_value(set: ValueSet) -> u64 {
  proved require not set.ranges.is_empty()
  claim set.has(result)

  range = set.ranges[set.ranges.size - 1]
  range.high - (range.high - range.low) / 3
}

pub fn Zone.has(self, key: [u64]) -> Bool {
  require key.size == @sets.size
  claim result == @holds(key)

  key.size.all_below(field => @sets[field].has_all(Range { low: key[field], high: key[field] }))
}

pub fn bounds_meet(a: [Range], b: [Range]) -> Bool {
  require a.size == b.size
  claim every key: List<u64> {
    if in_bounds(a, key) and in_bounds(b, key) { result }
  }

  a.size.all_below(field => a[field].low <= b[field].high and b[field].low <= a[field].high)
}

pub fn Zone.contains(self, other: Zone) -> Bool {
  require @sets.size == other.sets.size
  claim every key: List<u64> {
    if result and other.holds(key) { @holds(key) }
  }

  @sets.size.all_below(field => @sets[field].contains(other.sets[field]))
}

pub fn Zone.intersection(self, other: Zone, edit work: Work) -> Zone {
  require @sets.size == other.sets.size
  claim if succeeds {
    result.sets.size == @sets.size
      and every key: List<u64> { result.holds(key) == (@holds(key) and other.holds(key)) }
  }

  both = Zone.of(List.filled_by(@sets.size, field => @sets[field].intersection(other.sets[field])))
  work.spend(max(@size(), both.size()), steps_per_range_made)
  both
}

// Returns the keys that `other` lacks, as a zone for each field in which they first leave it.
pub fn Zone.without(self, other: Zone, edit work: Work) -> List<Zone> {
  require @sets.size == other.sets.size
  claim work.steps_left() <= (old work).steps_left()
  claim if succeeds {
    have_fields(result, @sets.size) and every key: List<u64> {
      (any part in result { part.holds(key) }) == (@holds(key) and not other.holds(key))
    }
  }

  var parts = List<Zone>(), inside = copy @sets
  for field, set in @sets {
    invariant every at in 0..inside.size, value: u64 {
      inside[at].has(value) == (@sets[at].has(value) and (at >= field or other.sets[at].has(value)))
    }

    invariant every key: List<u64> {
      (any part in parts { part.holds(key) })
        == (@holds(key) and any at in 0..field { not other.sets[at].has(key[at]) })
    }

    if other.sets[field].contains(set) { continue }

    common = set.intersection(other.sets[field])
    inside[field] = set.without(common.ranges)
    part = Zone.of(inside)
    inside[field] = common

    work.spend(part.size().saturating_add(common.ranges.size), steps_per_range_made)
    work.borrow(parts.size + 1, part.bytes())
    parts.push(part)
  }

  parts
}
