// Charges trimming for planning a rule, before each step of that is taken. The planner doesn't
// count its own steps, so that `compile` doesn't pay for counting. These are estimates of the most
// that each could take, given what the one before it found.

import ./counts { Count, capped, capped_sum }
import ./divisions { Division }
import ./holes { holes_per_batch }
import ./later { Later, most_looks }
import ./pieces { Sketch }
import ./prefixes { Prefix }
import ./prices { few_holes, few_rows }
import ./rows { Region, combinations }
import ./runs { Run }
import ./surveys { Outline, Shortlist, Survey }
import ./tags { Tag }
import ./values { ValueSet }
import ./work { Work }

// What the planner holds for each range of the rule, at most.
const bytes_per_range = 6000

// Each prefix and hole is found a few times, and then weighed in each round of the search for
// covers. A round splits one field, which at least doubles the rule's combinations.
const steps_per_prefix = 500
const steps_per_prefix_per_round = 50
const most_rounds = 64

// What the planner does to a later run takes so many steps, and so many more for each field. A run
// is passed down, in the division of a list of holes, to each part of it that it reaches.
pub table Chore     | steps: Count | steps_per_field: Count {
  compare_with_rule | 20           | 1
  copy_out          | 100          | 5
  compare_with_hole | 5            | 1
  pass_down         | 50           | 3
  repeat_for_hole   | 200          | 12
}

// About how many times a long list of holes is divided on the way to one of them.
const depth_of_holes = 25

// A search of a bundle takes about as long as passing down this many runs.
const passes_per_search = 16

pub fn Chore.cost(self, count: Count, field_count: Size) -> Count {
  count.saturating_mul(@steps + @steps_per_field * field_count)
}

// Returns how many prefixes and holes each field has, for the later tolls, if there's a limit.
pub fn pay_for_outline(sets: [ValueSet], tags: [Tag], edit work: Work) -> List<Count> {
  if not work.is_limited { return [] }

  work.spend(tags.size + steps_per_prefix, sets.size + 1)
  work.borrow(capped_sum(sets.map(set => set.ranges.size)), bytes_per_range)
  prefix_counts: List<Count> = sets.map(set => prefixes_and_holes(set))
  work.spend(capped_sum(prefix_counts), steps_per_prefix)
  prefix_counts
}

fn prefixes_and_holes(set: ValueSet) -> Count {
  hull = set.hull() else return 0
  set.prefixes().size + set.holes_in(hull).size
}

// Pays for weighing so many prefixes and holes in each field.
pub fn pay_for_covers(outline: Outline, prefix_counts: [Count], edit work: Work) {
  rounds = min(outline.plain.choices.count(prefixes => prefixes.size > 1), most_rounds)
  work.spend(capped_sum(prefix_counts), steps_per_prefix + steps_per_prefix_per_round * rounds)
}

// Most pieces have far fewer promising holes than the whole, or none. So each is surveyed, just as
// it will be when it's planned, and is charged for what it has.
pub fn pay_for_divisions(
  divisions: [Division],
  whole: Shortlist,
  sets: [ValueSet],
  prefix_counts: [Count],
  limit: Count,
  tags: [Tag],
  edit work: Work,
) {
  proved require whole.is_of(sets, tags)
    and every division in divisions { division.size == sets.size }
  proved require if work.is_limited { prefix_counts.size == sets.size }
  claim never panics except ["deep recursion"]

  if not work.is_limited { return }

  for division in divisions {
    // A divided field's values are shared out among its parts.
    hulls = combinations(division)
    weighed: List<Count> = List.filled_by(sets.size, field => {
      prefix_counts[field].saturating_mul(hulls.size / max(division[field].size, 1))
    })

    pay_for_covers(whole.outline, weighed, edit work)
    for prefixes in hulls {
      outline = whole.outline.part(prefixes, sets)
      if not outline.is_promising() { continue }

      work.spend(2, Chore.compare_with_rule.cost(whole.later.runs.size, sets.size))
      pay_for_piece(
        Shortlist.of(outline, whole.later, sets, tags, edit work),
        limit,
        tags,
        edit work,
      )
    }
  }
}

// Pays for pricing each field's holes in front of its sample.
pub fn pay_for_samples(survey: Survey, tags: [Tag], edit work: Work) {
  proved require survey.is_valid(tags)

  if not work.is_limited { return }

  outline = survey.outline
  for field, holes in outline.promising {
    sample = survey.sample(field, tags) else continue
    work.spend(Chore.compare_with_rule.cost(survey.later.runs.size, outline.field_count()))
    work.spend(Chore.repeat_for_hole.cost(sample.runs.size, outline.field_count()))
    pay_for_prices(outline, sample, field, holes, capped(outline.plain_size()), tags, edit work)
  }
}

// Pays for pricing the hopeful holes.
pub fn pay_for_piece(shortlist: Shortlist, limit: Count, tags: [Tag], edit work: Work) {
  proved require shortlist.is_valid(tags)

  if not work.is_limited { return }

  to_beat = shortlist.outline.size_to_beat(limit)
  for field, holes in shortlist.hopeful {
    pay_for_prices(shortlist.outline, shortlist.later, field, holes, to_beat, tags, edit work)
  }
}

fn pay_for_prices(
  outline: Outline,
  later: Later,
  field: Size,
  holes: [Prefix],
  limit: Count,
  tags: [Tag],
  edit work: Work,
) {
  proved require outline.is_valid()
    and later.suits(outline.hull, tags)
    and field < outline.field_count()

  if holes.is_empty() { return }
  if outline.is_long(field) {
    pay_for_many(later, outline.hull, field, holes, tags, edit work)
  } else {
    pay_for_few(later, outline.hull, field, holes, limit, tags, edit work)
  }
}

// Pays for pricing the holes of a long list.
fn pay_for_many(
  later: Later,
  hull: Region,
  field: Size,
  holes: [Prefix],
  tags: [Tag],
  edit work: Work,
) {
  proved require later.suits(hull, tags) and field < hull.prefixes.size and holes.size > 0

  // A run that's beside all of the holes is dropped at once.
  area = holes[0].joined(holes[holes.size - 1])
  for run in later.runs {
    work.spend(
      if run.bounds().prefixes[field].meets(area) {
        steps_for_many(run, field, holes, hull, tags)
      } else {
        Chore.pass_down.cost(1, hull.prefixes.size)
      }
    )
  }

  work.spend(
    most_prices(later, hull, field, holes.size, tags),
    Chore.repeat_for_hole.cost(min(later.capped_size(), few_rows), hull.prefixes.size),
  )
}

// Returns how many of a field's many holes may be priced one at a time. The rest share a price,
// since no later row tells them apart.
fn most_prices(later: Later, hull: Region, field: Size, count: Size, tags: [Tag]) -> Size {
  proved require later.suits(hull, tags) and field < hull.prefixes.size

  var places = Set<Prefix>()
  for run in later.runs {
    if run.spans(hull, field, tags) { continue }
    if may_straggle(run) { return count }
    places.add(run.bounds().prefixes[field])
  }

  min(count, 1 + places.size * depth_of_holes)
}

// Whether the run may be passed down to all of the holes that it reaches. A bare row treats those
// alike, so it only follows one path.
fn may_straggle(run: Run) -> Bool { not run.is_bare_row() }

// At each level, a run is searched and then thinned, in both halves.
fn steps_for_many(run: Run, field: Size, holes: [Prefix], hull: Region, tags: [Tag]) -> Count {
  proved require run.is_valid(hull.prefixes.size, tags) and field < hull.prefixes.size

  var passes: Count = 4 * depth_of_holes
  if may_straggle(run) and not run.spans(hull, field, tags) {
    passes += 2 * passes_to_each(run, field, holes)
  }

  Chore.pass_down.cost(passes, run.bounds().prefixes.size)
}

// Pays for comparing each of a few holes with the later runs, and repeating those that reach it.
// That stops at the first row that holds all of the hole.
fn pay_for_few(
  later: Later,
  hull: Region,
  field: Size,
  holes: [Prefix],
  limit: Count,
  tags: [Tag],
  edit work: Work,
) {
  proved require later.suits(hull, tags) and field < hull.prefixes.size
  claim never panics

  field_count = hull.prefixes.size
  var open = copy holes, looks: Count = most_looks(limit).saturating_mul(holes.size)
  for run in later.runs {
    if open.is_empty() { return }

    // All of the bundles share one allowance of looks inside them.
    reached = run.count_reached(field, open)
    rows: Count = if run is :bundle(_) { min(run.size(), most_looks(limit)) } else { 0 }
    inside: Count = min(reached.saturating_mul(rows), looks)
    looks -= inside
    repeats = inside.saturating_add(reached)
    work.spend(Chore.compare_with_hole.cost(open.size, field_count))
    work.spend(Chore.repeat_for_hole.cost(repeats, field_count))
    if run.is_bare_row() and run.may_span_all_but(field, hull) {
      open.retain(hole => not run.bounds().prefixes[field].contains(hole))
    }
  }
}

pub fn pay_for_counting(sketches: [Sketch], limit: Count, tags: [Tag], edit work: Work) {
  proved require every sketch in sketches {
    sketch.layout.can_count(sketch.layout.choices.size, tags)
  }

  if not work.is_limited { return }

  for sketch in sketches { pay_for_counting_one(sketch, limit, tags, edit work) }
}

// A piece's rows are found twice, once to count them and once to list them.
fn pay_for_counting_one(sketch: Sketch, limit: Count, tags: [Tag], edit work: Work) {
  proved require sketch.layout.can_count(sketch.layout.choices.size, tags)

  blocker = sketch.layout.blocker else return
  field_count = sketch.layout.choices.size
  var holes = List.filled(field_count, List<Prefix>())
  for hole in sketch.layout.holes { holes[hole.field].push(hole.prefix) }

  work.spend(2, Chore.repeat_for_hole.cost(capped_sum(sketch.estimates), field_count))
  for field, prefixes in holes {
    if prefixes.is_empty() { continue }
    for _ in 0..2 {
      if prefixes.size <= few_holes {
        pay_for_few(blocker.later, blocker.hull, field, prefixes, limit, tags, edit work)
      }

      if sketch.layout.holes.size <= holes_per_batch { continue }
      for run in blocker.later.runs {
        passes = passes_to_each(run, field, prefixes) + min(prefixes.size, depth_of_holes)
        work.spend(Chore.pass_down.cost(passes, field_count))
      }
    }
  }
}

// Counts the passes that take a run to each hole that it reaches. A bundle is searched at each.
fn passes_to_each(run: Run, field: Size, holes: [Prefix]) -> Count {
  proved require field < run.bounds().prefixes.size

  run.count_reached(field, holes) * if run.size() > 1 { passes_per_search } else { 1 }
}
