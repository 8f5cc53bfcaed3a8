// Entries in the form that the compiler works with. In a list of rows, the first that holds a key
// decides it.

part proofs/rows

import ./counts { Count }
import ./prefixes { Prefix }
import ./tags { Tag, are_tags_for, has_tags }
import ./values { in_prefixes }

// The keys whose every field is in that field's prefix, and that have all of these tags.
pub data Region { prefixes: List<Prefix>, tags: List<Size> = [] }

// Gives an outcome to a region. `rule` is the rule that needs this row, and a blocking row keeps
// keys out of the rest of that rule's.
//
// An outcome of none is whatever a key gets if no row holds it: the table's default, or else a
// miss.
pub data Row { region: Region, outcome: Int?, rule: Size, is_blocking: Bool = false }

pub spec fn is_within(prefixes: [Prefix], key: [u64]) -> Bool {
  key.size == prefixes.size and every field in 0..key.size { prefixes[field].has(key[field]) }
}

pub spec fn Region.holds(self, tags: [Tag], key: [u64]) -> Bool {
  is_within(@prefixes, key) and has_tags(tags, @tags, key)
}

// The region has this many fields, and each of its tags exists and is for one of them.
pub spec fn Region.is_valid(self, field_count: Int, tags: [Tag]) -> Bool {
  @prefixes.size == field_count and are_tags_for(field_count, @tags, tags)
}

pub spec fn are_valid(rows: [Row], field_count: Int, tags: [Tag]) -> Bool {
  every row in rows { row.region.is_valid(field_count, tags) }
}

pub spec fn are_in_order(rows: [Row]) -> Bool {
  every at in 1..rows.size { rows[at - 1].rule <= rows[at].rule }
}

pub spec fn rows_of_rule(rows: [Row], rule: Int) -> Int { rows.count(row => row.rule == rule) }

// The region has the same fields as `outer`, and stays inside it in each.
pub spec fn Region.is_inside(self, outer: [Prefix]) -> Bool {
  @prefixes.size == outer.size
    and every field in 0..outer.size { outer[field].contains(@prefixes[field]) }
}

// The outcome of the first row that holds the key, or `otherwise` if no row does.
pub spec fn decide(rows: [Row], tags: [Tag], key: [u64], otherwise: Int?) -> Int? {
  if rows.size == 0 { return otherwise }
  if rows[0].region.holds(tags, key) {
    rows[0].outcome
  } else {
    decide(rows[1..], tags, key, otherwise)
  }
}

pub spec fn any_holds(rows: [Row], tags: [Tag], key: [u64]) -> Bool {
  any row in rows { row.region.holds(tags, key) }
}

pub fn Region.narrowed(self, field: Size, prefix: Prefix) -> Region {
  proved require field < @prefixes.size

  var narrow = copy self
  narrow.prefixes[field] = prefix
  narrow
}

// Only looks at the prefixes, so the tags may yet keep the regions apart.
pub fn Region.may_meet(self, other: Region) -> Bool {
  require @prefixes.size == other.prefixes.size
  claim every key: List<u64> {
    if is_within(@prefixes, key) and is_within(other.prefixes, key) { result }
  }

  claim result == every field in 0..@prefixes.size { @prefixes[field].meets(other.prefixes[field]) }

  @prefixes.size.all_below(field => @prefixes[field].meets(other.prefixes[field]))
}

// Also looks at the tags that this region tests, which may rule out all of the other's keys.
pub fn Region.may_hold_some_of(self, other: Region, tags: [Tag]) -> Bool {
  proved require @is_valid(other.prefixes.size, tags)
  claim every key: List<u64> {
    if @holds(tags, key) and other.holds(tags, key) { result }
  }

  @may_meet(other) and @tags.all(tag => tags[tag].overlap(other.prefixes) != :nothing)
}

// Whether the region treats all of the prefix's values alike in this field, and takes them in.
pub fn Region.spans(self, field: Size, prefix: Prefix, tags: [Tag]) -> Bool {
  proved require @is_valid(@prefixes.size, tags) and field < @prefixes.size

  @prefixes[field].contains(prefix) and @tags.all(tag => tags[tag].field != field)
}

pub fn Region.contains(self, other: Region, tags: [Tag]) -> Bool {
  require @prefixes.size == other.prefixes.size
  proved require @is_valid(other.prefixes.size, tags)
  claim every key: List<u64> {
    if result and other.holds(tags, key) { @holds(tags, key) }
  }

  @prefixes.size.all_below(field => @prefixes[field].contains(other.prefixes[field]))
    and @tags.all(tag => other.tags.has(tag) or tags[tag].overlap(other.prefixes) == :all_of_it)
}

pub fn Region.intersection(self, other: Region, tags: [Tag]) -> Region? {
  proved require @is_valid(other.prefixes.size, tags) and other.is_valid(other.prefixes.size, tags)
  claim every key: List<u64> {
    (result is some(both) and both.holds(tags, key))
      == (@holds(tags, key) and other.holds(tags, key))
  }

  claim if result is some(both) { both.is_inside(other.prefixes) }
  claim if result is some(both) { both.is_valid(other.prefixes.size, tags) }

  if not @may_meet(other) { return none }
  prefixes = List.filled_by(@prefixes.size, field => {
    @prefixes[field].intersection(other.prefixes[field])
  })

  wanted = @tags + other.tags
  var needed = List<Size>()
  for at, tag in wanted {
    invariant every key: List<u64> {
      if is_within(prefixes, key) {
        has_tags(tags, needed, key) == has_tags(tags, wanted[..at], key)
      }
    }

    match tags[tag].overlap(prefixes) {
      :nothing => return none
      :some_of_it => needed.push_unique(tag)
      :all_of_it => {}
    }
  }

  Region { prefixes, tags: needed }
}

pub spec fn is_bounded_by(rows: [Row], bounds: Region) -> Bool {
  every row in rows {
    every key: List<u64> {
      if is_within(row.region.prefixes, key) { is_within(bounds.prefixes, key) }
    }
  }
}

pub fn bounds_of(rows: [Row]) -> Region {
  require not rows.is_empty()
  require rows.all(row => row.region.prefixes.size == rows[0].region.prefixes.size)
  claim is_bounded_by(rows, result) and result.prefixes.size == rows[0].region.prefixes.size

  var bounds = copy rows[0].region.prefixes
  for row in rows {
    bounds = List.filled_by(bounds.size, field => bounds[field].joined(row.region.prefixes[field]))
  }

  Region { prefixes: bounds }
}

pub spec fn is_covered(choices: [List<Prefix>], key: [u64]) -> Bool {
  key.size == choices.size
    and every field in 0..key.size { in_prefixes(choices[field], key[field]) }
}

pub spec fn product_of_sizes(choices: [List<Prefix>]) -> Int {
  claim result >= 0
  claim (result == 0) == any prefixes in choices { prefixes.size == 0 }

  last = choices.last() else return 1
  product_of_sizes(choices[..choices.size - 1]) * last.size
}

pub spec fn is_pick_from(pick: [Prefix], choices: [List<Prefix>]) -> Bool {
  pick.size == choices.size and every field in 0..pick.size { choices[field].has(pick[field]) }
}

// Returns every way to pick one prefix for each field, in order.
pub fn combinations(choices: [List<Prefix>]) -> List<List<Prefix>> {
  claim every key: List<u64> {
    (any pick in result { is_within(pick, key) }) == is_covered(choices, key)
  }

  claim result.size == product_of_sizes(choices)
  claim every pick in result { is_pick_from(pick, choices) }

  // Without this test, the fields before an empty one would be multiplied out for nothing.
  if choices.any(prefixes => prefixes.is_empty()) { return [] }

  var picks: List<List<Prefix>> = [[]]
  for at, prefixes in choices {
    invariant picks.size == product_of_sizes(choices[..at])
    invariant every key: List<u64> {
      starts_within_any(picks, key)
        == (at <= key.size and every field in 0..at { in_prefixes(choices[field], key[field]) })
    }

    picks = extended(picks, at, prefixes)
  }

  picks
}

// Adds each of the prefixes to each of the picks, as its field number `field`.
fn extended(picks: [List<Prefix>], field: Size, prefixes: [Prefix]) -> List<List<Prefix>> {
  proved require every pick in picks { pick.size == field }
  claim every pick in result {
    pick.size == field + 1
      and prefixes.has(pick[field])
      and any start in picks { identical(pick[..field], start) }
  }

  claim result.size == picks.size * prefixes.size
  claim every key: List<u64> {
    starts_within_any(result, key)
      == (starts_within_any(picks, key) and field < key.size and in_prefixes(prefixes, key[field]))
  }

  picks.flat_map(pick => prefixes.map(prefix => pick + [prefix]))
}

// Returns how many combinations there are, or none if that's too many for an Int.
pub fn combination_count(choices: [List<Prefix>]) -> Count? {
  claim if result is some(count) {
    count == product_of_sizes(choices)
  } else {
    product_of_sizes(choices) > Int.max_value()
  }

  if choices.any(prefixes => prefixes.is_empty()) { return 0 }

  var count: Count = 1
  for at, prefixes in choices {
    // It counts the combinations of the fields so far.
    invariant count == product_of_sizes(choices[..at])

    proof product_only_grows(choices, at + 1)
    count = try count.checked_mul(prefixes.size)
  }

  count
}
