// The rows after a rule, in a form that can be searched without looking at them all.
//
// A list of addresses takes so many rows that each earlier rule can't go through them. So they're
// tied into bundles, which can be passed over or given up on whole.

import ./prefixes { Prefix }
import ./rows { Region, Row, any_holds, are_valid, bounds_of, is_bounded_by, is_within }
import ./tags { Tag }
import ./values { Range, ValueSet, in_sets }

// Up to this many of a rule's rows are left loose.
const most_loose_rows = 256

const parts_per_bundle = 8

// Some rows that are next to each other in the table. A copy shares them.
pub type Run = single(Frozen<Row>) | bundle(Frozen<Bundle>)

pub type Bundle {
  pub readonly parts: List<Run>,
  size: Size,

  // It has the tags that all of the rows test.
  bounds: Region,

  // For each field, the values that some row has, and whether all of the rows have the same ones.
  sets: List<ValueSet>,
  is_uniform: List<Bool>,

  // The first row's outcome, and whether any other row's differs.
  outcome: Int?,
  is_mixed: Bool,
}
  claim @sets.size == @is_uniform.size == @bounds.prefixes.size
  claim sums_up(rows_in(@parts), @bounds, @sets)
  claim @is_mixed or every row in rows_in(@parts) { row.outcome == @outcome }

spec fn sums_up(rows: [Row], bounds: Region, sets: [ValueSet]) -> Bool {
  rows.size > 0
    and bounds.prefixes.size == rows[0].region.prefixes.size
    and is_bounded_by(rows, bounds)
    and every row in rows {
      (every tag in bounds.tags { row.region.tags.has(tag) }) and every key: List<u64> {
        if is_within(row.region.prefixes, key) { in_sets(sets, key) }
      }
    }
}

pub spec fn Run.rows(self) -> [Row] {
  match self {
    :single(row) => [row]
    :bundle(bundle) => rows_in(bundle.parts)
  }
}

pub spec fn rows_in(runs: [Run]) -> [Row] { runs.flat_map(run => run.rows()) }

pub spec fn Run.is_valid(self, field_count: Int, tags: [Tag]) -> Bool {
  are_valid(@rows(), field_count, tags)
}

pub spec fn are_valid_runs(runs: [Run], field_count: Int, tags: [Tag]) -> Bool {
  every run in runs { run.is_valid(field_count, tags) }
}

pub proof fn runs_are_valid_if_rows_are(runs: [Run], field_count: Int, tags: [Tag]) {
  claim are_valid_runs(runs, field_count, tags) == are_valid(rows_in(runs), field_count, tags)
}

// A rule's blocking rows are kept apart from the rest, which then have just one outcome.
pub fn runs_of(rows: [Row]) -> List<Run> {
  proved require every row in rows { row.region.prefixes.size == rows[0].region.prefixes.size }
  claim identical(rows_in(result), rows)

  blocking = rows.count(row => row.is_blocking)
  tied_if_many(rows[..blocking]) + tied_if_many(rows[blocking..])
}

fn tied_if_many(rows: [Row]) -> List<Run> {
  proved require every row in rows { row.region.prefixes.size == rows[0].region.prefixes.size }
  claim identical(rows_in(result), rows)

  if rows.size > most_loose_rows { return [tied(rows)] }
  rows.map(row => Run.single(Frozen.of(row)))
}

fn tied(rows: [Row]) -> Run {
  proved require rows.size > 0
  proved require every row in rows { row.region.prefixes.size == rows[0].region.prefixes.size }
  decreases rows.size
  claim identical(result.rows(), rows)

  first = rows[0]
  if rows.size == 1 { return :single(Frozen.of(first)) }

  part_size = if rows.size <= 2 * parts_per_bundle {
    1
  } else {
    max(rows.size.ceil_div(parts_per_bundle), parts_per_bundle)
  }

  var parts = List<Run>(), done = 0
  while done < rows.size {
    decreases rows.size - done
    invariant 0 <= done <= rows.size and identical(rows_in(parts), rows[..done])

    // allow(deep-input): each level divides the rows by eight, so there are at most 20.
    part = rows[done..].first_items(part_size)
    parts.push(tied(part))
    done += part.size
  }

  field_count = first.region.prefixes.size
  tags = first.region.tags.filter(tag => rows.all(row => row.region.tags.has(tag)))
  :bundle(Frozen.of(Bundle {
    parts,
    size: rows.size,
    bounds: Region { prefixes: bounds_of(rows).prefixes, tags },
    sets: List.filled_by(field_count, field => values_in(rows, field)),
    is_uniform: List.filled_by(field_count, field => {
      rows.all(row => row.region.prefixes[field] == first.region.prefixes[field])
    }),
    outcome: first.outcome,
    is_mixed: rows.any(row => row.outcome != first.outcome),
  }))
}

fn values_in(rows: [Row], field: Size) -> ValueSet {
  proved require every row in rows { field < row.region.prefixes.size }
  claim every row in rows, value: u64 {
    if row.region.prefixes[field].has(value) { result.has(value) }
  }

  ValueSet.of(rows.map(row => {
    prefix = row.region.prefixes[field]
    Range { low: prefix.low, high: prefix.high }
  }))
}

// Adds copies of the runs' rows to a list.
pub fn add_rows(edit rows: List<Row>, runs: [Run]) {
  claim identical(rows, old rows + rows_in(runs))

  for run in runs {
    match run {
      :single(row) => rows.push(row)

      // allow(deep-input): bundles are at most 20 deep.
      :bundle(bundle) => add_rows(edit rows, bundle.parts)
    }
  }
}

// Returns the same rows, with those of each bundle of up to `longest` left loose.
pub fn loosened(runs: [Run], longest: Int) -> List<Run> {
  claim identical(rows_in(result), rows_in(runs))

  var loose = List<Run>()
  for run in runs {
    if run is :bundle(bundle) and bundle.size <= longest {
      // allow(deep-input): bundles are at most 20 deep.
      loose.append(loosened(bundle.parts, longest))
    } else {
      loose.push(run)
    }
  }

  loose
}

pub fn Run.size(self) -> Size {
  match self {
    :single(_) => 1
    :bundle(bundle) => bundle.size
  }
}

// Whether it's a single row with no tag, and so treats all of the keys in its bounds alike.
pub fn Run.is_bare_row(self) -> Bool { self is :single(row) and row.region.tags.is_empty() }

// A region that holds all of the run's keys.
pub fn Run.bounds(self) -> read Region {
  claim every field_count: Int, tags: List<Tag> {
    if @is_valid(field_count, tags) { result.is_valid(field_count, tags) }
  }

  claim every tags: List<Tag>, key: List<u64> {
    if any_holds(@rows(), tags, key) { result.holds(tags, key) }
  }

  match self {
    :single(row) => row.region
    :bundle(bundle) => bundle.bounds
  }
}

pub fn Run.first_outcome(self) -> Int? {
  match self {
    :single(row) => row.outcome
    :bundle(bundle) => bundle.outcome
  }
}

pub fn Run.only_gives(self, outcome: Int?) -> Bool {
  claim if result {
    every row in @rows() { row.outcome == outcome }
  }

  @first_outcome() == outcome and not (self is :bundle(bundle) and bundle.is_mixed)
}

pub fn Run.may_hold_some_of(self, region: Region, tags: [Tag]) -> Bool {
  proved require @is_valid(region.prefixes.size, tags)
  claim every key: List<u64> {
    if region.holds(tags, key) and any_holds(@rows(), tags, key) { result }
  }

  if not @bounds().may_hold_some_of(region, tags) { return false }
  :bundle(bundle) = self else return true
  bundle.sets.size.all_below(
    field => bundle.sets[field].overlap(region.prefixes[field]) != :nothing
  )
}

// Whether some row holds all of the region. It only follows one path, so it may miss one.
pub fn Run.has_row_around(self, region: Region, tags: [Tag]) -> Bool {
  proved require @is_valid(region.prefixes.size, tags)
  claim every key: List<u64> {
    if result and region.holds(tags, key) { any_holds(@rows(), tags, key) }
  }

  if not @bounds().contains(region, tags) { return false }
  :bundle(bundle) = self else return true
  part = bundle.parts.first_where(each => each.may_hold_some_of(region, tags)) else return false

  // allow(deep-input): bundles are at most 20 deep.
  part.has_row_around(region, tags)
}

// Whether some row may take in all of the region's values in every field but this one.
pub fn Run.may_span_all_but(self, field: Size, region: Region) -> Bool {
  proved require @bounds().prefixes.size == region.prefixes.size
  claim never panics

  region.prefixes.size.all_below(other => {
    other == field or match self {
      :single(row) => row.region.prefixes[other].contains(region.prefixes[other])
      :bundle(bundle) => bundle.sets[other].overlap(region.prefixes[other]) == :all_of_it
    }
  })
}

// Whether every row takes in all of the region's values in this field.
pub fn Run.spans(self, region: Region, field: Size, tags: [Tag]) -> Bool {
  proved require @is_valid(region.prefixes.size, tags) and field < region.prefixes.size

  @bounds().spans(field, region.prefixes[field], tags)
    and not (self is :bundle(bundle) and not bundle.is_uniform[field])
}

// Counts the prefixes, which are in order, that the run may reach in this field.
pub fn Run.count_reached(self, field: Size, prefixes: [Prefix]) -> Size {
  proved require field < @bounds().prefixes.size

  own = @bounds().prefixes[field]
  rest = prefixes[prefixes.partition_point(prefix => prefix.high < own.low)..]
  rest.partition_point(prefix => prefix.low <= own.high)
}
