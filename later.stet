// What the rules after one do with the keys in a region, and the rows that stand in for them there.

part proofs/later

import ./counts { Count, capped_sum }
import ./rows { Region, Row, any_holds, are_valid, decide }
import ./runs { Run, are_valid_runs, rows_in }
import ./tags { Tag }

// How many of the latest rows are searched for one that hides the next. That row is usually close
// by, and searching them all would take quadratic time. A miss only costs an entry.
const hiding_window = 32

// Bundles may be searched this many times for each row that a region is allowed, and for a few
// more. That's enough to find each of its rows in a long list, but not to go through many hidden
// ones.
const looks_per_row = 8
const spare_rows = 8

// A key that none of the rows holds gets the fallback.
pub data Later { runs: List<Run>, fallback: Int? = none }

pub spec fn Later.outcome(self, tags: [Tag], key: [u64]) -> Int? {
  decide(rows_in(@runs), tags, key, @fallback)
}

pub spec fn Later.is_valid(self, field_count: Int, tags: [Tag]) -> Bool {
  are_valid_runs(@runs, field_count, tags)
}

pub spec fn Later.suits(self, region: Region, tags: [Tag]) -> Bool {
  region.is_valid(region.prefixes.size, tags) and @is_valid(region.prefixes.size, tags)
}

pub spec fn Later.agrees_with(self, other: Later, region: Region, tags: [Tag]) -> Bool {
  every key: List<u64> {
    if region.holds(tags, key) { @outcome(tags, key) == other.outcome(tags, key) }
  }
}

pub fn Later.capped_size(self) -> Count { capped_sum(@runs.map(run => run.size())) }

// Returns just the runs that matter in the region.
pub fn Later.within(self, region: Region, tags: [Tag]) -> Later {
  proved require @suits(region, tags)
  claim result.suits(region, tags) and result.agrees_with(self, region, tags)

  (end, fallback) = @ending_in(region, tags)
  var near = List<Run>()
  for at, run in @runs[..end] {
    invariant act_alike(rows_in(near), rows_in(@runs[..at]), region, tags)

    if run.may_hold_some_of(region, tags) { near.push(run) }
  }

  Later { runs: near, fallback }
}

// Returns how many of the runs are needed in the region, and its fallback. That comes from the
// first row that holds all of it, and the runs just before that one aren't needed if they agree
// with it.
fn Later.ending_in(self, region: Region, tags: [Tag]) -> (Size, Int?) {
  proved require @suits(region, tags)
  claim result.0 <= @runs.size
  claim every key: List<u64> {
    if region.holds(tags, key) {
      decide(rows_in(@runs[..result.0]), tags, key, result.1) == @outcome(tags, key)
    }
  }

  var end = @runs.size, fallback = @fallback
  for at, run in @runs {
    if run.has_row_around(region, tags) {
      proof one_more_run(@runs, at)
      :single(row) = run else return (at + 1, run.first_outcome())
      end = at
      fallback = row.outcome
      break
    }
  }

  while end > 0
      and (@runs[end - 1].only_gives(fallback)
        or not @runs[end - 1].may_hold_some_of(region, tags)) {
    invariant 0 <= end <= @runs.size and every key: List<u64> {
      if region.holds(tags, key) {
        decide(rows_in(@runs[..end]), tags, key, fallback) == @outcome(tags, key)
      }
    }

    proof one_more_run(@runs, end - 1)
    end -= 1
  }

  (end, fallback)
}

// Leaves out the runs whose keys in the region are all taken by a row shortly before them.
pub fn Later.without_hidden(self, region: Region, tags: [Tag]) -> Later {
  proved require @suits(region, tags)
  claim result.suits(region, tags) and result.agrees_with(self, region, tags)

  var shown = List<Run>()
  for at, run in @runs {
    invariant act_alike(rows_in(shown), rows_in(@runs[..at]), region, tags)

    if not is_hidden(run, shown, region, tags) { shown.push(run) }
  }

  Later { runs: shown, fallback: @fallback }
}

fn is_hidden(run: Run, earlier: [Run], region: Region, tags: [Tag]) -> Bool {
  proved require region.is_valid(region.prefixes.size, tags)
    and run.is_valid(region.prefixes.size, tags)
    and are_valid_runs(earlier, region.prefixes.size, tags)
  claim every key: List<u64> {
    if result and region.holds(tags, key) and any_holds(run.rows(), tags, key) {
      any_holds(rows_in(earlier), tags, key)
    }
  }

  part = run.bounds().intersection(region, tags) else return true
  earlier.last_items(hiding_window)
    .any(each => each is :single(row) and row.region.contains(part, tags))
}

// If the key is blocked, the rows catch it and give it its later outcome. If not, they let it pass.
pub spec fn stand_in_for(
  rows: [Row],
  later: Later,
  tags: [Tag],
  key: [u64],
  is_blocked: Bool,
) -> Bool {
  any_holds(rows, tags, key) == is_blocked
    and if is_blocked { decide(rows, tags, key, none) == later.outcome(tags, key) }
}

// The most runs inside bundles that `block` looks at.
pub fn most_looks(limit: Count) -> Count {
  limit.saturating_add(spare_rows).saturating_mul(looks_per_row)
}

// Returns the rows that keep a region out of a rule.
//
// A matcher stops at its first match, so these can't send a key on to the later rows. They give
// the later rows' answers themselves: each one that reaches into the region is repeated, cut down
// to fit, and a last row catches the rest. The result is none if the search is abandoned, because
// more than `limit` rows seem to be needed.
//
// Its toll is `pay_to_block_each`, in holes.stet.
pub fn block(region: Region, later: Later, tags: [Tag], rule: Size, limit: Count) -> List<Row>? {
  proved require later.suits(region, tags)
  claim never panics except ["deep recursion"]
  claim terminates
  claim if result is some(rows) { are_valid(rows, region.prefixes.size, tags) }
  claim if result is some(rows) {
    every key: List<u64> {
      stand_in_for(rows, later, tags, key, region.holds(tags, key))
    }
  }

  claim if result is some(rows) {
    every row in rows { row.rule == rule and row.region.is_inside(region.prefixes) }
  }

  (end, otherwise) = later.ending_in(region, tags)
  var kept = List<Row>(), looks: Count = most_looks(limit).saturating_add(end)
  fallback = match repeat(
    later.runs[..end],
    otherwise,
    region,
    tags,
    rule,
    limit,
    edit kept,
    edit looks,
  ) {
    :open => otherwise
    :closed(outcome) => outcome
    :abandoned => return none
  }

  while kept.last() is some(last) and last.outcome == fallback {
    invariant are_parts_of(region, kept, rule, tags)
    invariant every key: List<u64> {
      if region.holds(tags, key) {
        later.outcome(tags, key) == decide(kept, tags, key, fallback)
      }
    }

    // The last row gives the keys that reach it just what they'd get without it.
    prove identical(kept, kept[..kept.size - 1] + [last])
    _ = kept.pop()
  }

  kept.push(Row { region, outcome: fallback, rule, is_blocking: true })
  kept
}

// A region is closed by a row that holds all of it.
type Progress = open | closed(outcome: Int?) | abandoned

// Adds to `kept` the part of each row that's in the region, unless an earlier one hides it.
// `fallback` is what the region's other keys are expected to get.
fn repeat(
  runs: [Run],
  fallback: Int?,
  region: Region,
  tags: [Tag],
  rule: Size,
  limit: Count,
  edit kept: List<Row>,
  edit looks: Count,
) -> Progress {
  proved require region.is_valid(region.prefixes.size, tags)
    and are_valid_runs(runs, region.prefixes.size, tags)
  proved require are_parts_of(region, kept, rule, tags)
  claim are_parts_of(region, kept, rule, tags)
  claim result.repeats(kept, old kept, runs, region, tags)

  for at, run in runs {
    invariant are_parts_of(region, kept, rule, tags)
    invariant act_alike(kept, old kept + rows_in(runs[..at]), region, tags)

    proof one_more_run(runs, at)
    if not run.may_hold_some_of(region, tags) { continue }
    if run is :single(row) and row.region.contains(region, tags) { return :closed(row.outcome) }
    if looks == 0 { return :abandoned }
    looks -= 1

    part = run.bounds().intersection(region, tags) else continue
    if kept.last_items(hiding_window).any(earlier => earlier.region.contains(part, tags)) {
      continue
    }

    match run {
      :single(row) => {
        // Only rows that agree with the fallback might yet be removed.
        if kept.size >= limit and row.outcome != fallback { return :abandoned }
        kept.push(Row { region: part, outcome: row.outcome, rule, is_blocking: true })
      }
      :bundle(bundle) => {
        // allow(deep-input): bundles are at most 20 deep.
        progress = repeat(bundle.parts, fallback, region, tags, rule, limit, edit kept, edit looks)
        if progress != :open { return progress }
      }
    }
  }

  :open
}
