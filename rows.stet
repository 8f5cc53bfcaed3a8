// Entries in the form that the compiler works with. In a list of rows, the first that holds a key
// decides it.

part proofs/rows

import ./prefixes { Prefix }
import ./tags { Tag, are_tags_for, has_tags }
import ./values { Range, in_prefixes }

// How many of the latest rows are searched for one that hides the next. That row is usually close
// by, and searching them all would take quadratic time. A miss only costs an entry.
const hiding_window = 32

// The keys whose every field is in that field's prefix, and that have all of these tags.
pub data Region { prefixes: List<Prefix>, tags: List<Size> = [] }

// Gives an outcome to a region. `rule` is the rule that needs this row, and a blocking row keeps
// keys out of the rest of that rule's.
//
// An outcome of none is whatever a key gets if no row holds it: the table's default, or else a
// miss.
pub data Row { region: Region, outcome: Int?, rule: Size, is_blocking: Bool = false }

pub spec fn is_within(prefixes: [Prefix], key: [u64]) -> Bool {
  key.size == prefixes.size and every field in 0..key.size { prefixes[field].has(key[field]) }
}

pub spec fn Region.holds(self, tags: [Tag], key: [u64]) -> Bool {
  is_within(@prefixes, key) and has_tags(tags, @tags, key)
}

// The region has this many fields, and each of its tags exists and is for one of them.
pub spec fn Region.is_valid(self, field_count: Int, tags: [Tag]) -> Bool {
  @prefixes.size == field_count and are_tags_for(field_count, @tags, tags)
}

pub spec fn are_valid(rows: [Row], field_count: Int, tags: [Tag]) -> Bool {
  every row in rows { row.region.is_valid(field_count, tags) }
}

pub spec fn are_in_order(rows: [Row]) -> Bool {
  every at in 1..rows.size { rows[at - 1].rule <= rows[at].rule }
}

pub spec fn rows_of_rule(rows: [Row], rule: Int) -> Int { rows.count(row => row.rule == rule) }

// The region has the same fields as `outer`, and stays inside it in each.
pub spec fn Region.is_inside(self, outer: [Prefix]) -> Bool {
  @prefixes.size == outer.size
    and every field in 0..outer.size { outer[field].contains(@prefixes[field]) }
}

// The outcome of the first row that holds the key, or `otherwise` if no row does.
pub spec fn decide(rows: [Row], tags: [Tag], key: [u64], otherwise: Int?) -> Int? {
  if rows.size == 0 { return otherwise }
  if rows[0].region.holds(tags, key) {
    rows[0].outcome
  } else {
    decide(rows[1..], tags, key, otherwise)
  }
}

pub spec fn any_holds(rows: [Row], tags: [Tag], key: [u64]) -> Bool {
  any row in rows { row.region.holds(tags, key) }
}

pub spec fn act_alike(a: [Row], b: [Row], tags: [Tag], key: [u64]) -> Bool {
  any_holds(a, tags, key) == any_holds(b, tags, key)
    and decide(a, tags, key, none) == decide(b, tags, key, none)
}

pub fn Region.narrowed(self, field: Size, prefix: Prefix) -> Region {
  proved require field < @prefixes.size

  var narrow = copy self
  narrow.prefixes[field] = prefix
  narrow
}

// Only looks at the prefixes, so the tags may yet keep the regions apart.
pub fn Region.may_meet(self, other: Region) -> Bool {
  require @prefixes.size == other.prefixes.size
  claim every key: List<u64> {
    if is_within(@prefixes, key) and is_within(other.prefixes, key) { result }
  }

  claim result == every field in 0..@prefixes.size { @prefixes[field].meets(other.prefixes[field]) }

  @prefixes.size.all_below(field => @prefixes[field].meets(other.prefixes[field]))
}

// Also looks at the tags that this region tests, which may rule out all of the other's keys.
pub fn Region.may_hold_some_of(self, other: Region, tags: [Tag]) -> Bool {
  proved require @is_valid(other.prefixes.size, tags)
  claim every key: List<u64> {
    if @holds(tags, key) and other.holds(tags, key) { result }
  }

  @may_meet(other) and @tags.all(tag => tags[tag].overlap(other.prefixes) != :nothing)
}

// Whether the region treats all of the prefix's values alike in this field, and takes them in.
pub fn Region.spans(self, field: Size, prefix: Prefix, tags: [Tag]) -> Bool {
  proved require @is_valid(@prefixes.size, tags) and field < @prefixes.size

  @prefixes[field].contains(prefix) and @tags.all(tag => tags[tag].field != field)
}

pub fn Region.contains(self, other: Region, tags: [Tag]) -> Bool {
  require @prefixes.size == other.prefixes.size
  proved require @is_valid(other.prefixes.size, tags)
  claim every key: List<u64> {
    if result and other.holds(tags, key) { @holds(tags, key) }
  }

  @prefixes.size.all_below(field => @prefixes[field].contains(other.prefixes[field]))
    and @tags.all(tag => other.tags.has(tag) or tags[tag].overlap(other.prefixes) == :all_of_it)
}

fn Region.intersection(self, other: Region, tags: [Tag]) -> Region? {
  proved require @is_valid(other.prefixes.size, tags) and other.is_valid(other.prefixes.size, tags)
  claim every key: List<u64> {
    (result is some(both) and both.holds(tags, key))
      == (@holds(tags, key) and other.holds(tags, key))
  }

  claim if result is some(both) { both.is_inside(other.prefixes) }
  claim if result is some(both) { both.is_valid(other.prefixes.size, tags) }

  if not @may_meet(other) { return none }
  prefixes = List.filled_by(@prefixes.size, field => {
    @prefixes[field].intersection(other.prefixes[field])
  })

  wanted = @tags + other.tags
  var needed = List<Size>()
  for at, tag in wanted {
    invariant every key: List<u64> {
      if is_within(prefixes, key) {
        has_tags(tags, needed, key) == has_tags(tags, wanted[..at], key)
      }
    }

    match tags[tag].overlap(prefixes) {
      :nothing => return none
      :some_of_it => needed.push_unique(tag)
      :all_of_it => {}
    }
  }

  Region { prefixes, tags: needed }
}

// Returns the rows that have some value in the range in this field, in order.
pub fn rows_reaching(rows: [Row], field: Size, range: Range) -> List<Row> {
  proved require every row in rows { field < row.region.prefixes.size }
  claim every row in result { rows.has(row) }
  claim every tags: List<Tag>, key: List<u64> {
    if field < key.size and range.low <= key[field] <= range.high {
      act_alike(result, rows, tags, key)
    }
  }

  var near = List<Row>()
  for at, row in rows {
    prove identical(rows[..at + 1], rows[..at] + [row])
    if row.region.prefixes[field].reaches(range.low, range.high) { near.push(row) }
  }

  near
}

// If the key is blocked, the rows catch it and give it its later outcome. If not, they let it pass.
pub spec fn stand_in_for(
  rows: [Row],
  later: [Row],
  tags: [Tag],
  key: [u64],
  is_blocked: Bool,
) -> Bool {
  any_holds(rows, tags, key) == is_blocked
    and if is_blocked {
      decide(rows, tags, key, none) == decide(later, tags, key, none)
    }
}

// Returns the rows that keep a region out of a rule.
//
// A matcher stops at its first match, so these can't send a key on to the later rows. They give
// the later rows' answers themselves: each one that reaches into the region is repeated, cut down
// to fit, and a last row catches the rest. The result is none if the search is abandoned, which it
// only is once more than `limit` rows are needed.
pub fn block(region: Region, later: [Row], tags: [Tag], rule: Size, limit: Int) -> List<Row>? {
  proved require region.is_valid(region.prefixes.size, tags)
    and are_valid(later, region.prefixes.size, tags)
  claim never panics
  claim terminates
  claim if result is some(rows) { are_valid(rows, region.prefixes.size, tags) }
  claim if result is some(rows) {
    every key: List<u64> {
      stand_in_for(rows, later, tags, key, region.holds(tags, key))
    }
  }

  claim if result is some(rows) {
    every row in rows { row.rule == rule and row.region.is_inside(region.prefixes) }
  }

  var kept = List<Row>(), fallback: Int? = none
  for at, row in later {
    invariant fallback is none and are_valid(kept, region.prefixes.size, tags)
    invariant every key: List<u64> {
      if region.holds(tags, key) {
        decide(later, tags, key, none)
          == decide(kept, tags, key, decide(later[at..], tags, key, none))
      } else {
        not any_holds(kept, tags, key)
      }
    }

    part = row.region.intersection(region, tags) else continue
    if row.region.contains(region, tags) {
      fallback = row.outcome
      break
    }

    if kept.last_items(hiding_window).any(earlier => earlier.region.contains(part, tags)) {
      continue
    }

    // After a change of outcome, the loop below can't remove the rows that have been kept so far.
    if kept.size >= limit and kept.last() is some(last) and last.outcome != row.outcome {
      return none
    }

    kept.push(Row { region: part, outcome: row.outcome, rule, is_blocking: true })
  }

  while kept.last() is some(last) and last.outcome == fallback {
    invariant every key: List<u64> {
      if region.holds(tags, key) {
        decide(later, tags, key, none) == decide(kept, tags, key, fallback)
      } else {
        not any_holds(kept, tags, key)
      }
    }

    // The last row gives the keys that reach it just what they'd get without it.
    prove identical(kept, kept[..kept.size - 1] + [last])
    _ = kept.pop()
  }

  kept.push(Row { region, outcome: fallback, rule, is_blocking: true })
  kept
}

pub spec fn is_covered(choices: [List<Prefix>], key: [u64]) -> Bool {
  key.size == choices.size
    and every field in 0..key.size { in_prefixes(choices[field], key[field]) }
}

pub spec fn product_of_sizes(choices: [List<Prefix>]) -> Int {
  claim result >= 0
  claim (result == 0) == any prefixes in choices { prefixes.size == 0 }

  last = choices.last() else return 1
  product_of_sizes(choices[..choices.size - 1]) * last.size
}

pub spec fn is_pick_from(pick: [Prefix], choices: [List<Prefix>]) -> Bool {
  pick.size == choices.size and every field in 0..pick.size { choices[field].has(pick[field]) }
}

// Returns every way to pick one prefix for each field, in order.
pub fn combinations(choices: [List<Prefix>]) -> List<List<Prefix>> {
  claim every key: List<u64> {
    (any pick in result { is_within(pick, key) }) == is_covered(choices, key)
  }

  claim result.size == product_of_sizes(choices)
  claim every pick in result { is_pick_from(pick, choices) }

  // Without this test, the fields before an empty one would be multiplied out for nothing.
  if choices.any(prefixes => prefixes.is_empty()) { return [] }

  var picks: List<List<Prefix>> = [[]]
  for at, prefixes in choices {
    invariant picks.size == product_of_sizes(choices[..at])
    invariant every key: List<u64> {
      starts_within_any(picks, key)
        == (at <= key.size and every field in 0..at { in_prefixes(choices[field], key[field]) })
    }

    picks = extended(picks, at, prefixes)
  }

  picks
}

// Adds each of the prefixes to each of the picks, as its field number `field`.
fn extended(picks: [List<Prefix>], field: Size, prefixes: [Prefix]) -> List<List<Prefix>> {
  proved require every pick in picks { pick.size == field }
  claim every pick in result {
    pick.size == field + 1
      and prefixes.has(pick[field])
      and any start in picks { identical(pick[..field], start) }
  }

  claim result.size == picks.size * prefixes.size
  claim every key: List<u64> {
    starts_within_any(result, key)
      == (starts_within_any(picks, key) and field < key.size and in_prefixes(prefixes, key[field]))
  }

  picks.flat_map(pick => prefixes.map(prefix => pick + [prefix]))
}

// Returns how many combinations there are, or none if that's too many for an Int.
pub fn combination_count(choices: [List<Prefix>]) -> Int? {
  claim if result is some(count) {
    count == product_of_sizes(choices)
  } else {
    product_of_sizes(choices) > Int.max_value()
  }

  if choices.any(prefixes => prefixes.is_empty()) { return 0 }

  var count = 1
  for at, prefixes in choices {
    invariant count == product_of_sizes(choices[..at])

    proof product_only_grows(choices, at + 1)
    count = try count.checked_mul(prefixes.size)
  }

  count
}
