// Finds ways to divide a rule's hull into pieces that are planned apart.
//
// A hole is blocked across the whole hull, so it repeats the later rows there, even those that lie
// between the rule's values in another field. A rule for TCP or UDP would repeat every rule for
// ICMP. A piece only repeats the rows that reach it.

import ./counts { Count }
import ./covers { fewest_rows }
import ./pieces { Sketch, Survey }
import ./prefixes { Prefix }
import ./rows { Region }
import ./runs { Run, are_valid_runs }
import ./tags { Tag }
import ./values { ValueSet, in_prefixes }

// Each piece is compared with the later rows, so this limits how much slower a rule can be to plan.
pub const most_pieces = 64

// Every part of a field repeats the rows that span it. So it only has more parts than this if its
// other rows outnumber those as many times over.
const few_parts = 8

// Prefixes for each field. There's a piece for each way to pick one from every field.
pub type Division = List<List<Prefix>>

pub spec fn is_division_of(division: [List<Prefix>], sets: [ValueSet], hull: [Prefix]) -> Bool {
  division.size == sets.size == hull.size and every field in 0..sets.size {
    division[field].size > 0 and are_parts_of(division[field], sets[field], hull[field])
  }
}

spec fn are_parts_of(parts: [Prefix], set: ValueSet, outer: Prefix) -> Bool {
  (every part in parts { outer.contains(part) }) and every value: u64 {
    if outer.has(value) and set.has(value) { in_prefixes(parts, value) }
  }
}

// Returns the divisions that are worth trying: each field by itself, and several together.
// `undivided` is the piece that's been sketched for the whole hull, if any was short enough.
pub fn divisions_of(
  sets: [ValueSet],
  survey: Survey,
  undivided: Sketch?,
  tags: [Tag],
) -> List<Division> {
  proved require survey.is_valid(sets.size, tags)
  claim every division in result { is_division_of(division, sets, survey.hull.prefixes) }

  // Dividing only helps by making holes cheaper, and none can take less than a row. With few
  // later rows, it's quicker to look for divisions than to rule them out.
  hull = survey.hull
  if undivided is some(sketch)
      and survey.later.runs.size > sketch.layout.holes.size
      and sketch.estimates.all(price => price == 1)
      and sketch.size() is some(size)
      and size <= fewest_rows(sets, hull.prefixes) {
    return []
  }

  reaches = survey.later.runs.map(run => reach_of(run, survey.holes))
  var divided = List<(Size, List<Prefix>)>()
  for field, set in sets {
    invariant every each in divided {
      each.0 < sets.size
        and each.1.size > 0
        and are_parts_of(each.1, sets[each.0], hull.prefixes[each.0])
    }

    if parts_for(field, set, survey, reaches, tags) is some(parts) and parts.size > 1 {
      divided.push((field, parts))
    }
  }

  whole = hull.prefixes.map(prefix => List.filled(1, prefix))
  var divisions = List<Division>(), together = copy whole, count = 1
  for (field, parts) in divided.sorted_by(each => each.1.size) {
    invariant 1 <= count <= most_pieces and is_division_of(together, sets, hull.prefixes)
    invariant every division in divisions { is_division_of(division, sets, hull.prefixes) }

    var alone = copy whole
    alone[field] = parts
    divisions.push(alone)
    if count * parts.size > most_pieces { continue }

    together[field] = parts
    if count > 1 { divisions.push(together) }
    count *= parts.size
  }

  divisions
}

// Says enough of some fields to tell whether there's any but a given one.
type Fields = no_field | only(Size) | several

fn Fields.plus(self, field: Size) -> Fields {
  if self == :no_field { :only(field) } else { :several }
}

fn Fields.has_any_but(self, field: Size) -> Bool { self != :no_field and self != :only(field) }

// The fields in which a run may reach some promising hole, and those in which it misses some.
data Reach { hits: Fields = :no_field, misses: Fields = :no_field }

fn reach_of(run: Run, holes: [List<Prefix>]) -> Reach {
  proved require run.bounds().prefixes.size == holes.size

  var reach = Reach {}
  for field, prefixes in holes {
    count = run.count_reached(field, prefixes)
    if count > 0 { reach.hits = reach.hits.plus(field) }
    if count < prefixes.size { reach.misses = reach.misses.plus(field) }
  }

  reach
}

// Returns the parts to divide one field into, or none if that's unlikely to pay.
fn parts_for(
  field: Size,
  set: ValueSet,
  survey: Survey,
  reaches: [Reach],
  tags: [Tag],
) -> List<Prefix>? {
  proved require survey.is_valid(survey.holes.size, tags)
    and field < survey.holes.size
    and reaches.size == survey.later.runs.size
  claim if result is some(parts) { are_parts_of(parts, set, survey.hull.prefixes[field]) }

  if survey.plain.choices[field].size < 2 { return none }

  // Dividing is only of use against the rows that make another field's holes dear.
  var uneven = List<Run>(), places = Set<Prefix>()
  var uneven_rows: Count = 0, spanning_rows: Count = 0, rows_in_every_hole: Count = 0
  for at, run in survey.later.runs {
    if not reaches[at].hits.has_any_but(field) { continue }
    if not run.spans(survey.hull, field, tags) {
      // Bare rows with the same prefix in this field call for the same parts, so one will do.
      if not run.is_bare_row() or places.add(run.bounds().prefixes[field]) { uneven.push(run) }
      uneven_rows = uneven_rows.saturating_add(run.size())
      continue
    }

    spanning_rows = spanning_rows.saturating_add(run.size())
    if not reaches[at].misses.has_any_but(field) {
      rows_in_every_hole = rows_in_every_hole.saturating_add(run.size())
    }
  }

  most = (uneven_rows / max(spanning_rows, 1)).clamp(few_parts, most_pieces)
  parts = try parts_of(set, survey.hull.prefixes[field], survey.hull, field, uneven, tags, most)

  // Blocking can't pay if each part would repeat more rows than its plain expansion takes.
  repeats = rows_in_every_hole.saturating_mul(parts.size)
  if survey.plain.size_with([]) is some(size) and repeats >= size { none } else { parts }
}

// Halves a prefix in one field until the runs treat each part's values alike, or the set has them
// all. The result is none if that takes more than `most` parts.
fn parts_of(
  set: ValueSet,
  outer: Prefix,
  hull: Region,
  field: Size,
  runs: [Run],
  tags: [Tag],
  most: Int,
) -> List<Prefix>? {
  proved require field < hull.prefixes.size and are_valid_runs(runs, hull.prefixes.size, tags)
  decreases outer.high - outer.low
  claim if result is some(parts) { are_parts_of(parts, set, outer) }

  overlap = set.overlap(outer)
  if overlap == :nothing { return [] }
  if most < 1 { return none }
  if overlap == :all_of_it { return [outer] }

  region = hull.narrowed(field, outer)
  uneven =
    runs.filter(run => run.may_hold_some_of(region, tags) and not run.spans(region, field, tags))
  if uneven.is_empty() { return [outer] }

  (lower_half, upper_half) = outer.halves()

  // allow(deep-input): each level halves the prefix, so there are at most 65.
  lower = try parts_of(set, lower_half, hull, field, uneven, tags, most)
  lower + try parts_of(set, upper_half, hull, field, uneven, tags, most - lower.size)
}
