// Finds ways to divide a rule's hull into pieces that are planned apart, and tries them.
//
// A hole is blocked across the whole hull, so it repeats the later rows there, even those that lie
// between the rule's values in another field. A rule for TCP or UDP would repeat every rule for
// ICMP. A piece only repeats the rows that reach it.

import ./counts { Count, capped, capped_sum }
import ./covers { fewest_rows, pay_to_choose_covers }
import ./pieces { Layout, Sketch }
import ./plans { Goal, Plan }
import ./prefixes { Prefix }
import ./rows { Region, combinations, is_covered, is_within }
import ./runs { Run, are_valid_runs }
import ./surveys { Shortlist }
import ./tags { Tag, are_tags_for }
import ./tolls { Chore }
import ./values { ValueSet, in_prefixes, in_sets }
import ./work { Work }

// Each piece is compared with the later rows, so this limits how much slower a rule can be to plan.
pub const most_pieces = 64

// Every part of a field repeats the rows that span it. So it only has more parts than this if its
// other rows outnumber those as many times over.
const few_parts = 8

// A piece is surveyed once to find its toll, and again to sketch it.
const surveys_per_piece = 2

// Prefixes for each field. There's a piece for each way to pick one from every field.
pub type Division = List<List<Prefix>>

// A plan whose pieces are only sketched. If the hull is divided, `parts` says into how many for
// each field.
pub data Proposal { sketches: List<Sketch>, parts: List<Size> = [] }

pub spec fn Proposal.layouts(self) -> [Layout] { @sketches.map(sketch => sketch.layout) }

// The layouts are sound, and between them match every key in the goal's sets.
pub spec fn are_layouts_for(layouts: [Layout], goal: Goal, whole: Shortlist, tags: [Tag]) -> Bool {
  layouts.size > 0
    and (every layout in layouts {
      layout.is_sound(goal.sets, goal.rule, whole.outline.hull, whole.later, tags)
    })
    and every key: List<u64> {
      if in_sets(goal.sets, key) {
        any layout in layouts { is_covered(layout.choices, key) }
      }
    }
}

spec fn is_shortlist_for(whole: Shortlist, goal: Goal, tags: [Tag]) -> Bool {
  whole.is_of(goal.sets, tags) and every key: List<u64> {
    if in_sets(goal.sets, key) { is_within(whole.outline.hull.prefixes, key) }
  }
}

pub spec fn is_division_of(division: [List<Prefix>], sets: [ValueSet], hull: [Prefix]) -> Bool {
  division.size == sets.size == hull.size and every field in 0..sets.size {
    division[field].size > 0 and are_parts_of(division[field], sets[field], hull[field])
  }
}

spec fn are_parts_of(parts: [Prefix], set: ValueSet, outer: Prefix) -> Bool {
  (every part in parts { outer.contains(part) }) and every value: u64 {
    if outer.has(value) and set.has(value) { in_prefixes(parts, value) }
  }
}

// Returns the divisions that are worth trying: each field by itself, and several together.
// `undivided` is the sketch for the whole hull, if any was short enough.
pub fn divisions_of(
  sets: [ValueSet],
  whole: Shortlist,
  undivided: Sketch?,
  tags: [Tag],
) -> List<Division> {
  proved require whole.is_of(sets, tags)
  claim every division in result { is_division_of(division, sets, whole.outline.hull.prefixes) }

  if undivided is some(sketch) and rules_out_dividing(sketch, sets, whole) { return [] }

  hull = whole.outline.hull
  reaches = whole.later.runs.map(run => reach_of(run, whole.outline.promising))
  var divided = List<(Size, List<Prefix>)>()
  for field, set in sets {
    invariant every each in divided {
      each.0 < sets.size
        and each.1.size > 0
        and are_parts_of(each.1, sets[each.0], hull.prefixes[each.0])
    }

    if parts_for(field, set, whole, reaches, tags) is some(parts) and parts.size > 1 {
      divided.push((field, parts))
    }
  }

  unsplit = hull.prefixes.map(prefix => List.filled(1, prefix))
  var divisions = List<Division>(), together = copy unsplit, count = 1
  for (field, parts) in divided.sorted_by(each => each.1.size) {
    invariant 1 <= count <= most_pieces and is_division_of(together, sets, hull.prefixes)
    invariant every division in divisions { is_division_of(division, sets, hull.prefixes) }

    var alone = copy unsplit
    alone[field] = parts
    divisions.push(alone)
    if count * parts.size > most_pieces { continue }

    together[field] = parts
    if count > 1 { divisions.push(together) }
    count *= parts.size
  }

  divisions
}

// Dividing only helps by making holes cheaper, and none can take less than a row.
fn rules_out_dividing(undivided: Sketch, sets: [ValueSet], whole: Shortlist) -> Bool {
  proved require sets.size == whole.outline.field_count()

  // With few later rows, it's quicker to look for divisions than to rule them out.
  if whole.later.runs.size <= undivided.layout.holes.size { return false }
  if undivided.estimates.any(price => price != 1) { return false }

  undivided.size() is some(size) and size <= fewest_rows(sets, whole.outline.hull.prefixes)
}

// Says enough of some fields to tell whether there's any but a given one.
type Fields = no_field | only(Size) | several

fn Fields.plus(self, field: Size) -> Fields {
  if self == :no_field { :only(field) } else { :several }
}

fn Fields.has_any_but(self, field: Size) -> Bool { self != :no_field and self != :only(field) }

// The fields in which a run may reach some promising hole, and those in which it misses some.
data Reach { hits: Fields = :no_field, misses: Fields = :no_field }

fn reach_of(run: Run, holes: [List<Prefix>]) -> Reach {
  proved require run.bounds().prefixes.size == holes.size

  var reach = Reach {}
  for field, prefixes in holes {
    count = run.count_reached(field, prefixes)
    if count > 0 { reach.hits = reach.hits.plus(field) }
    if count < prefixes.size { reach.misses = reach.misses.plus(field) }
  }

  reach
}

// Returns the parts to divide one field into, or none if that's unlikely to pay.
fn parts_for(
  field: Size,
  set: ValueSet,
  whole: Shortlist,
  reaches: [Reach],
  tags: [Tag],
) -> List<Prefix>? {
  proved require whole.is_valid(tags)
    and field < whole.outline.field_count()
    and reaches.size == whole.later.runs.size
  claim if result is some(parts) { are_parts_of(parts, set, whole.outline.hull.prefixes[field]) }

  hull = whole.outline.hull
  if whole.outline.plain.choices[field].size < 2 { return none }

  // Dividing is only of use against the rows that make another field's holes dear.
  var uneven = List<Run>(), places = Set<Prefix>()
  var uneven_rows: Count = 0, spanning_rows: Count = 0, rows_in_every_hole: Count = 0
  for at, run in whole.later.runs {
    if not reaches[at].hits.has_any_but(field) { continue }
    if not run.spans(hull, field, tags) {
      // Bare rows with the same prefix in this field call for the same parts, so one will do.
      if not run.is_bare_row() or places.add(run.bounds().prefixes[field]) { uneven.push(run) }
      uneven_rows = uneven_rows.saturating_add(run.size())
      continue
    }

    spanning_rows = spanning_rows.saturating_add(run.size())
    if not reaches[at].misses.has_any_but(field) {
      rows_in_every_hole = rows_in_every_hole.saturating_add(run.size())
    }
  }

  most = (uneven_rows / max(spanning_rows, 1)).clamp(few_parts, most_pieces)
  parts = try parts_of(set, hull.prefixes[field], hull, field, uneven, tags, most)

  // Blocking can't pay if each part would repeat more rows than its plain expansion takes.
  repeats = rows_in_every_hole.saturating_mul(parts.size)
  if whole.outline.plain_size() is some(size) and repeats >= size { none } else { parts }
}

// Halves a prefix in one field until the runs treat each part's values alike, or the set has them
// all. The result is none if that takes more than `most` parts.
fn parts_of(
  set: ValueSet,
  outer: Prefix,
  hull: Region,
  field: Size,
  runs: [Run],
  tags: [Tag],
  most: Int,
) -> List<Prefix>? {
  proved require field < hull.prefixes.size and are_valid_runs(runs, hull.prefixes.size, tags)
  decreases outer.high - outer.low
  claim if result is some(parts) { are_parts_of(parts, set, outer) }

  overlap = set.overlap(outer)
  if overlap == :nothing { return [] }
  if most < 1 { return none }
  if overlap == :all_of_it { return [outer] }

  region = hull.narrowed(field, outer)
  uneven =
    runs.filter(run => run.may_hold_some_of(region, tags) and not run.spans(region, field, tags))
  if uneven.is_empty() { return [outer] }

  (lower_half, upper_half) = outer.halves()

  // allow(deep-input): each level halves the prefix, so there are at most 65.
  lower = try parts_of(set, lower_half, hull, field, uneven, tags, most)
  lower + try parts_of(set, upper_half, hull, field, uneven, tags, most - lower.size)
}

// Returns the proposal that looks shortest, or none if they all look too long.
pub fn best_proposal(
  goal: Goal,
  whole: Shortlist,
  take undivided: Sketch?,
  divisions: [Division],
  tags: [Tag],
  limit: Count,
) -> Proposal? {
  proved require is_shortlist_for(whole, goal, tags)
  proved require if undivided is some(sketch) {
    are_layouts_for([sketch.layout], goal, whole, tags)
  }

  proved require every division in divisions {
    is_division_of(division, goal.sets, whole.outline.hull.prefixes)
  }

  claim if result is some(best) { are_layouts_for(best.layouts(), goal, whole, tags) }

  var best: Proposal? = none
  if take undivided is some(sketch) { best = Proposal { sketches: [sketch] } }

  for division in divisions {
    to_beat = if best is some(proposal) { proposal.capped_size() } else { limit }
    best = sketch_division(division, goal, whole, tags, to_beat) else continue
  }

  best
}

pub fn pay_to_propose(
  goal: Goal,
  whole: Shortlist,
  divisions: [Division],
  prefix_counts: [Count],
  tags: [Tag],
  limit: Count,
  edit work: Work,
) {
  proved require whole.is_of(goal.sets, tags)
  proved require every division in divisions { division.size == goal.sets.size }
  proved require if work.is_limited { prefix_counts.size == goal.sets.size }
  claim if not work.is_limited { succeeds }

  if not work.is_limited { return }

  for division in divisions {
    pay_to_sketch_division(division, goal, whole, prefix_counts, tags, limit, edit work)
  }
}

fn Proposal.capped_size(self) -> Count {
  capped_sum(@sketches.map(sketch => capped(sketch.size())))
}

// Counts the rows exactly, and returns the plan if it's still under the limit.
pub fn Proposal.counted(self, goal: Goal, tags: [Tag], limit: Count) -> Plan? {
  proved require every sketch in @sketches { sketch.layout.can_count(goal.sets.size, tags) }
  claim if result is some(plan) { plan.row_count() < limit and identical(plan.tags, goal.tags) }
  claim every whole: Shortlist {
    if result is some(plan)
        and are_layouts_for(@layouts(), goal, whole, tags)
        and are_tags_for(goal.sets.size, goal.tags, tags) {
      are_layouts_for(plan.pieces.map(piece => piece.layout), goal, whole, tags)
        and plan.can_list(goal, tags)
    }
  }

  pieces = @sketches.map(sketch => sketch.counted(tags, limit))
  plan = Plan { pieces, tags: goal.tags, parts: @parts }
  if capped(plan.size()) < limit { plan } else { none }
}

pub fn Proposal.pay_to_count(self, tags: [Tag], limit: Count, edit work: Work) {
  proved require every sketch in @sketches {
    sketch.layout.can_count(sketch.layout.choices.size, tags)
  }

  claim if not work.is_limited { succeeds }

  if not work.is_limited { return }

  for sketch in @sketches { sketch.pay_to_count(tags, limit, edit work) }
}

// Gives up as soon as the pieces reach the limit between them.
fn sketch_division(
  division: Division,
  goal: Goal,
  whole: Shortlist,
  tags: [Tag],
  limit: Count,
) -> Proposal? {
  proved require is_shortlist_for(whole, goal, tags)
    and is_division_of(division, goal.sets, whole.outline.hull.prefixes)
  claim if result is some(proposal) { are_layouts_for(proposal.layouts(), goal, whole, tags) }

  hulls = combinations(division)
  prove every key: List<u64> {
    if in_sets(goal.sets, key) { is_covered(division, key) }
  }

  var sketches = List<Sketch>(), left = limit
  for at, prefixes in hulls {
    invariant sketches.size == at and every done, sketch in sketches {
      sketch.layout.is_sound(goal.sets, goal.rule, whole.outline.hull, whole.later, tags)
        and sketch.layout.covers(goal.sets, hulls[done])
    }

    sketch = try sketch_piece(prefixes, goal, whole, tags, left)
    left = try Count.of(left - try sketch.size())
    sketches.push(sketch)
  }

  Proposal { sketches, parts: division.map(prefixes => prefixes.size) }
}

fn pay_to_sketch_division(
  division: Division,
  goal: Goal,
  whole: Shortlist,
  prefix_counts: [Count],
  tags: [Tag],
  limit: Count,
  edit work: Work,
) {
  proved require whole.is_of(goal.sets, tags)
    and division.size == prefix_counts.size == goal.sets.size
  claim never panics except ["deep recursion"]

  // A divided field's values are shared out among its parts.
  hulls = combinations(division)
  weighed: List<Count> = List.filled_by(goal.sets.size, field => {
    prefix_counts[field].saturating_mul(hulls.size / max(division[field].size, 1))
  })

  pay_to_choose_covers(weighed, whole.outline.plain.choices, edit work)
  for prefixes in hulls {
    pay_to_sketch_piece(prefixes, goal, whole, tags, limit, edit work)
  }
}

fn sketch_piece(
  prefixes: [Prefix],
  goal: Goal,
  whole: Shortlist,
  tags: [Tag],
  limit: Count,
) -> Sketch? {
  proved require whole.is_of(goal.sets, tags) and prefixes.size == goal.sets.size
  proved require every field, prefix in prefixes {
    whole.outline.hull.prefixes[field].contains(prefix)
  }

  claim if result is some(sketch) {
    sketch.layout.is_sound(goal.sets, goal.rule, whole.outline.hull, whole.later, tags)
      and sketch.layout.covers(goal.sets, prefixes)
  }

  outline = whole.outline.part(prefixes, goal.sets)
  if not outline.is_promising() { return outline.plain_sketch(limit) }

  // `pay_to_sketch_piece` has already paid for this.
  var prepaid = Work.unlimited()
  shortlist = Shortlist.of(outline, whole.later, goal.sets, tags, edit prepaid) catch _ {
    panic("the work has no limit")
  }

  shortlist.sketch(goal.sets, goal.rule, tags, limit)
}

// Most pieces have far fewer promising holes than the whole, or none, so each is charged for its
// own shortlist. Those aren't kept, since together they could take many times the later rows'
// memory.
fn pay_to_sketch_piece(
  prefixes: [Prefix],
  goal: Goal,
  whole: Shortlist,
  tags: [Tag],
  limit: Count,
  edit work: Work,
) {
  proved require whole.is_of(goal.sets, tags) and prefixes.size == goal.sets.size

  outline = whole.outline.part(prefixes, goal.sets)
  if not outline.is_promising() { return }

  Chore.compare_with_rule.pay(surveys_per_piece * whole.later.runs.size, goal.sets.size, edit work)
  shortlist = Shortlist.of(outline, whole.later, goal.sets, tags, edit work)
  shortlist.pay_to_sketch(tags, limit, edit work)
}
