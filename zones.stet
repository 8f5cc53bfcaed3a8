// A zone is the keys that a rule or a row holds, in a form that can be cut up exactly.

import ./values { Range, ValueSet }
import ./work { Amount, Work }

// The keys whose every field is in that field's set. `bounds` has each set's lowest and highest
// value, which run backward if it's empty.
pub type Zone { pub readonly sets: List<ValueSet>, pub readonly bounds: List<Range> }

pub const no_values = Range { low: u64.max_value(), high: 0 }

// About what a zone takes in memory for each of its ranges, if each is in a field by itself.
pub const bytes_per_range = 80

// What it takes to make a zone, for each of its ranges.
const steps_per_range_made = 100

pub fn Zone.of(take sets: List<ValueSet>) -> Zone {
  Zone { bounds: sets.map(set => bounds_of(set)), sets }
}

fn bounds_of(set: ValueSet) -> Range {
  first = set.ranges.first() else return no_values
  Range { low: first.low, high: set.ranges[set.ranges.size - 1].high }
}

// Counts the ranges, which time and memory follow. An empty set and the zone itself count too.
pub fn Zone.size(self) -> Amount {
  var size: Amount = 1
  for set in @sets { size = size.saturating_add(max(set.ranges.size, 1)) }
  size
}

// Returns none if the zone has no keys.
pub fn Zone.lowest_key(self) -> List<u64>? {
  if @sets.any(set => set.ranges.is_empty()) { return none }
  @bounds.map(range => range.low)
}

pub fn Zone.has(self, key: [u64]) -> Bool {
  require key.size == @sets.size

  key.size.all_below(field => @sets[field].has_all(Range { low: key[field], high: key[field] }))
}

pub fn bounds_meet(a: [Range], b: [Range]) -> Bool {
  require a.size == b.size

  a.size.all_below(field => a[field].low <= b[field].high and b[field].low <= a[field].high)
}

pub fn Zone.contains(self, other: Zone) -> Bool {
  require @sets.size == other.sets.size

  @sets.size.all_below(field => @sets[field].contains(other.sets[field]))
}

pub fn Zone.intersection(self, other: Zone, edit work: Work) -> Zone {
  require @sets.size == other.sets.size

  both = Zone.of(List.filled_by(@sets.size, field => @sets[field].intersection(other.sets[field])))
  work.spend(max(@size(), both.size()), steps_per_range_made)
  both
}

// Returns the keys that `other` lacks, as a zone for each field in which they first leave it.
pub fn Zone.without(self, other: Zone, edit work: Work) -> List<Zone> {
  require @sets.size == other.sets.size

  var parts = List<Zone>(), inside = copy @sets
  for field, set in @sets {
    if other.sets[field].contains(set) { continue }

    common = set.intersection(other.sets[field])
    inside[field] = set.without(common.ranges)
    part = Zone.of(inside)
    inside[field] = common

    work.spend(part.size().saturating_add(common.ranges.size), steps_per_range_made)
    work.borrow(part.size().saturating_mul(parts.size + 1), bytes_per_range)
    parts.push(part)
  }

  parts
}
