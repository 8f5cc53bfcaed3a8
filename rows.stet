// Entries in the form that the compiler works with. In a list of rows, the first that holds a key
// decides it.

import ./prefixes { Prefix }
import ./tags { Tag }

// How many of the latest rows are searched for one that hides the next. That row is usually close
// by, and searching them all would take quadratic time. A miss only costs an entry.
const hiding_window = 32

// The keys whose every field is in that field's prefix, and that have all of these tags.
pub data Region { prefixes: List<Prefix>, tags: List<Size> = [] }

// Gives an outcome to a region. `rule` is the rule that needs this row.
pub data Row { region: Region, outcome: Int?, rule: Size }

pub fn Region.narrowed(self, field: Size, prefix: Prefix) -> Region {
  var narrow = copy self
  narrow.prefixes[field] = prefix
  narrow
}

// Only looks at the prefixes, so the tags may yet keep the regions apart.
pub fn Region.may_meet(self, other: Region) -> Bool {
  require @prefixes.size == other.prefixes.size

  @prefixes.size.all_below(field => @prefixes[field].meets(other.prefixes[field]))
}

fn Region.contains(self, other: Region, tags: [Tag]) -> Bool {
  require @prefixes.size == other.prefixes.size

  @prefixes.size.all_below(field => @prefixes[field].contains(other.prefixes[field]))
    and @tags.all(tag => other.tags.has(tag) or tags[tag].overlap(other.prefixes) == :all_of_it)
}

fn Region.intersection(self, other: Region, tags: [Tag]) -> Region? {
  if not @may_meet(other) { return none }
  prefixes = List.filled_by(@prefixes.size, field => {
    @prefixes[field].intersection(other.prefixes[field])
  })

  var needed = List<Size>()
  for tag in @tags + other.tags {
    match tags[tag].overlap(prefixes) {
      :nothing => return none
      :some_of_it => needed.push_unique(tag)
      :all_of_it => {}
    }
  }

  Region { prefixes, tags: needed }
}

// Returns the rows that keep a region out of a rule.
//
// A matcher stops at its first match, so these can't send a key on to the later rows. They give
// the later rows' answers themselves: each one that reaches into the region is repeated, cut down
// to fit, and a last row catches the rest. The result is none if the search is abandoned, which it
// only is once more than `limit` rows are needed.
pub fn block(region: Region, later: [Row], tags: [Tag], rule: Size, limit: Int) -> List<Row>? {
  var kept = List<Row>(), fallback: Int? = none
  for row in later {
    part = row.region.intersection(region, tags) else continue
    if row.region.contains(region, tags) {
      fallback = row.outcome
      break
    }

    if kept.last_items(hiding_window).any(earlier => earlier.region.contains(part, tags)) {
      continue
    }

    // After a change of outcome, the loop below can't remove the rows that have been kept so far.
    if kept.size >= limit and kept.last() is some(last) and last.outcome != row.outcome {
      return none
    }

    kept.push(Row { region: part, outcome: row.outcome, rule })
  }

  while kept.last() is some(last) and last.outcome == fallback { _ = kept.pop() }
  kept.push(Row { region, outcome: fallback, rule })
  kept
}

// Returns every way to pick one prefix for each field, in order.
pub fn combinations(choices: [List<Prefix>]) -> List<List<Prefix>> {
  // Without this test, the fields before an empty one would be multiplied out for nothing.
  if choices.any(prefixes => prefixes.is_empty()) { return [] }

  var picks: List<List<Prefix>> = [[]]
  for prefixes in choices {
    var longer = List<List<Prefix>>()
    for pick in picks {
      for prefix in prefixes { longer.push(pick + [prefix]) }
    }

    picks = longer
  }

  picks
}

// Returns how many combinations there are, or none if that's too many for an Int.
pub fn combination_count(choices: [List<Prefix>]) -> Int? {
  if choices.any(prefixes => prefixes.is_empty()) { return 0 }

  var count = 1
  for prefixes in choices { count = try count.checked_mul(prefixes.size) }
  count
}
