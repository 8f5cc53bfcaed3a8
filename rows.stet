// The table while it's being built.
//
// Rules are compiled from last to first, so a list of rows runs from the lowest priority to the
// highest. A row that's pushed overrides those before it.

import ./prefixes { Prefix }

// The keys whose every field is in that field's prefix.
pub data Region { prefixes: List<Prefix> }

// Gives an outcome to a region. `rule` is the rule that needs this row.
pub data Row { region: Region, outcome: Int?, rule: Size }

// Returns every way to pick one prefix for each field, with the highest values first.
pub fn combinations(choices: [List<Prefix>]) -> List<List<Prefix>> {
  // Without this test, the fields before an empty one would be multiplied out for nothing.
  if choices.any(prefixes => prefixes.is_empty()) { return [] }

  var picks: List<List<Prefix>> = [[]]
  for prefixes in choices {
    var longer = List<List<Prefix>>()
    for pick in picks {
      for prefix in reverse prefixes { longer.push(pick + [prefix]) }
    }

    picks = longer
  }

  picks
}

// Returns how many combinations there are, or none if that's too many for an Int.
pub fn combination_count(choices: [List<Prefix>]) -> Int? {
  if choices.any(prefixes => prefixes.is_empty()) { return 0 }

  var count = 1
  for prefixes in choices { count = try count.checked_mul(prefixes.size) }
  count
}
