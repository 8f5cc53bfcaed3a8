part of later

spec fn act_alike(a: [Row], b: [Row], region: Region, tags: [Tag]) -> Bool {
  every key: List<u64> {
    if region.holds(tags, key) {
      any_holds(a, tags, key) == any_holds(b, tags, key)
        and decide(a, tags, key, none) == decide(b, tags, key, none)
    }
  }
}

proof fn one_more_run(runs: [Run], at: Int) {
  require 0 <= at < runs.size
  claim identical(rows_in(runs[..at + 1]), rows_in(runs[..at]) + runs[at].rows())
  claim identical(rows_in(runs), rows_in(runs[..at + 1]) + rows_in(runs[at + 1..]))
}

spec fn are_parts_of(region: Region, rows: [Row], rule: Int, tags: [Tag]) -> Bool {
  are_valid(rows, region.prefixes.size, tags) and every row in rows {
    row.rule == rule and row.region.is_inside(region.prefixes) and every key: List<u64> {
      if row.region.holds(tags, key) { region.holds(tags, key) }
    }
  }
}

// In the region, the kept rows and any that closed it do what the `earlier` ones and the runs do.
spec fn Progress.repeats(
  self,
  kept: [Row],
  earlier: [Row],
  runs: [Run],
  region: Region,
  tags: [Tag],
) -> Bool {
  match self {
    :open => act_alike(kept, earlier + rows_in(runs), region, tags)
    :closed(outcome) => every key: List<u64> {
      if region.holds(tags, key) {
        any_holds(rows_in(runs), tags, key)
          and decide(kept, tags, key, outcome) == decide(earlier + rows_in(runs), tags, key, none)
      }
    }
    :abandoned => true
  }
}
