// Finds ways to divide a rule's hull into pieces that are planned apart.
//
// A hole is blocked across the whole hull, so it repeats the later rows there, even those that lie
// between the rule's values in another field. A rule for TCP or UDP would repeat every rule for
// ICMP. A piece only repeats the rows that reach it.

import ./covers { Price, total_of }
import ./pieces { Survey }
import ./prefixes { Prefix }
import ./rows { Region, is_covered }
import ./runs { Run }
import ./tags { Tag }
import ./values { ValueSet, in_prefixes, in_sets }

// Each piece is compared with the later rows, so this limits how much slower a rule can be to plan.
pub const most_pieces = 64

// Every part of a field repeats the rows that span it. So it only has more parts than this if its
// other rows outnumber those as many times over.
const few_parts = 8

// Prefixes for each field. There's a piece for each way to pick one from every field.
pub type Division = List<List<Prefix>>

pub spec fn is_division_of(division: [List<Prefix>], sets: [ValueSet], hull: [Prefix]) -> Bool {
  division.size == sets.size == hull.size
    and every field in 0..sets.size { are_parts_of(division[field], sets[field], hull[field]) }
}

spec fn are_parts_of(parts: [Prefix], set: ValueSet, outer: Prefix) -> Bool {
  (every part in parts { outer.contains(part) }) and every value: u64 {
    if outer.has(value) and set.has(value) { in_prefixes(parts, value) }
  }
}

// Returns the divisions that are worth trying: each field by itself, and several together.
pub fn divisions_of(sets: [ValueSet], survey: Survey, tags: [Tag]) -> List<Division> {
  claim every division in result { is_division_of(division, sets, survey.hull.prefixes) }

  hull = survey.hull
  reaches = survey.later.runs.map(run => reach_of(run, survey.holes))
  var divided = List<(Size, List<Prefix>)>()
  for field, set in sets {
    if parts_for(field, set, survey, reaches, tags) is some(parts) and parts.size > 1 {
      divided.push((field, parts))
    }
  }

  whole = hull.prefixes.map(prefix => List.filled(1, prefix))
  var divisions = List<Division>(), together = copy whole, count = 1
  for (field, parts) in divided.sorted_by(each => each.1.size) {
    var alone = copy whole
    alone[field] = parts
    divisions.push(alone)
    if count * parts.size > most_pieces { continue }

    together[field] = parts
    if count > 1 { divisions.push(together) }
    count *= parts.size
  }

  divisions
}

// The fields in which a run may reach some promising hole, and those in which it misses some. Each
// list stops at two, which is enough to tell whether there's any but a given one.
data Reach { hits: List<Size> = [], misses: List<Size> = [] }

fn reach_of(run: Run, holes: [List<Prefix>]) -> Reach {
  var reach = Reach {}
  for field, prefixes in holes {
    count = run.count_reached(field, prefixes)
    if count > 0 and reach.hits.size < 2 { reach.hits.push(field) }
    if count < prefixes.size and reach.misses.size < 2 { reach.misses.push(field) }
  }

  reach
}

// Returns the parts to divide one field into, or none if that's unlikely to pay.
fn parts_for(
  field: Size,
  set: ValueSet,
  survey: Survey,
  reaches: [Reach],
  tags: [Tag],
) -> List<Prefix>? {
  if survey.plain.choices[field].size < 2 { return none }

  // Dividing is only of use against the rows that make another field's holes dear.
  var uneven = List<Run>(), spanning_rows: Price = 0, rows_in_every_hole: Price = 0
  for at, run in survey.later.runs {
    if reaches[at].hits.all(other => other == field) { continue }
    if not run.spans(field, survey.hull.prefixes[field], tags) {
      uneven.push(run)
      continue
    }

    spanning_rows = spanning_rows.saturating_add(run.size())
    if reaches[at].misses.all(other => other == field) {
      rows_in_every_hole = rows_in_every_hole.saturating_add(run.size())
    }
  }

  if survey.plain.size() is some(size) and rows_in_every_hole >= size { return none }

  uneven_rows = total_of(uneven.map(run => run.size()))
  most = (uneven_rows / max(spanning_rows, 1)).clamp(few_parts, most_pieces)
  parts_of(set, survey.hull, field, uneven, tags, most)
}

// Halves one field of the region until the runs treat each part's values alike, or the set has them
// all. The result is none if that takes more than `most` parts.
fn parts_of(
  set: ValueSet,
  region: Region,
  field: Size,
  runs: [Run],
  tags: [Tag],
  most: Int,
) -> List<Prefix>? {
  decreases region.prefixes[field].high - region.prefixes[field].low
  claim if result is some(parts) { are_parts_of(parts, set, region.prefixes[field]) }

  outer = region.prefixes[field]
  overlap = set.overlap(outer)
  if overlap == :nothing { return [] }
  if most < 1 { return none }
  if overlap == :all_of_it { return [outer] }

  uneven =
    runs.filter(run => run.may_hold_some_of(region, tags) and not run.spans(field, outer, tags))
  if uneven.is_empty() { return [outer] }

  // allow(deep-input): each level halves the prefix, so there are at most 65.
  (lower_half, upper_half) = outer.halves()
  lower = try parts_of(set, region.narrowed(field, lower_half), field, uneven, tags, most)
  lower
    + try parts_of(set, region.narrowed(field, upper_half), field, uneven, tags, most - lower.size)
}
