// Compiles rules to a table of just the entries that matter, and reports the hidden rules.

part of rangemask

// README.md gives the time and memory that this allows.
pub const default_max_steps = 150_000_000_000

pub type Finding = hidden.Finding
pub type TooManySteps = work.TooManySteps

pub type Trimmed {
  pub readonly table: Table,

  // There's a finding for each rule, in the rules' order.
  pub readonly report: List<Finding>,
}

// What trimming finds, before it's made into a table.
data TrimmedRows { rows: List<Row>, tags: List<Tag>, report: List<Finding> }

// Of the keys that fit the fields, the rule accepts this one and no earlier rule does.
spec fn is_first_match(at: Int, key: [u64], rules: [Rule], widths: [Width]) -> Bool {
  is_accepted_by(at, key, rules, widths)
    and every n in 0..at { not is_accepted_by(n, key, rules, widths) }
}

spec fn is_accepted_by(at: Int, key: [u64], rules: [Rule], widths: [Width]) -> Bool {
  0 <= at < rules.size and key_fits(key, widths) and rules[at].matches(key)
}

// The rules in the cover accept all of this one's keys, and none of them could be left out.
spec fn is_least_cover(cover: [Size], at: Int, rules: [Rule], widths: [Width]) -> Bool {
  (every key: List<u64> {
    if is_accepted_by(at, key, rules, widths) {
      any n in cover { is_accepted_by(n, key, rules, widths) }
    }
  })
    and every place in 0..cover.size {
      any key: List<u64> {
        is_accepted_by(at, key, rules, widths) and every other, n in cover {
          other == place or not is_accepted_by(n, key, rules, widths)
        }
      }
    }
}

spec fn is_true_report(report: [Finding], rules: [Rule], widths: [Width]) -> Bool {
  report.size == rules.size and every at, finding in report {
    match finding {
      :reached_by(key) => is_first_match(at, key, rules, widths)
      :hidden_by(cover) => cover.is_sorted()
        and (every n in cover { n < at and report[n] is :reached_by(_) })
        and is_least_cover(cover, at, rules, widths)
    }
  }
}

// Compiles rules as `compile` does, but leaves out every entry that could be deleted without
// changing a key's outcome, and reports which rules are the first match for no key.
//
// `max_entries` judges the trimmed table. `max_steps` limits the time and memory that trimming
// adds, and the call fails as soon as it would be passed.
//
// With a `default_outcome`, an entry is also left out if its keys would get the same from that.
pub fn compile_trimmed(
  widths: [Width],
  rules: [Rule],
  spare_bits: Size = 0,
  max_entries: Size = no_limit,
  max_steps: Size = default_max_steps,
  default_outcome: Int? = none,
) -> Trimmed fails RuleError | TooManyEntries | TooManySteps {
  claim never panics except ["deep recursion"]
  claim terminates
  claim (fails RuleError) == not every rule in rules { rule.fits(widths) }

  // Trimming changes no key's outcome, and never makes the table longer.
  claim if succeeds {
    every key: List<u64> {
      if key_fits(key, widths) {
        outcome_by_entries(
          result.table.entries,
          result.table.encoder.encode(key),
          result.table.default_outcome(),
        ) == outcome_by_rules(rules, key, default_outcome)
      }
    }
  }

  claim if succeeds {
    if compile(widths, rules, spare_bits, no_limit, default_outcome) returns untrimmed {
      result.table.entries.size <= untrimmed.entries.size
    }
  }

  // Deleting any one entry changes the outcome of some key.
  claim if succeeds {
    every at in 0..result.table.entries.size {
      any key: List<u64> {
        key_fits(key, widths)
          and if result.table.encoder.encode(key) returns words {
            outcome_by_entries(
              result.table.entries.without(at),
              words,
              result.table.default_outcome(),
            ) != outcome_by_rules(rules, key, default_outcome)
          }
      }
    }
  }

  // A rule is reported as hidden exactly when no key matches it first, and then takes no entries.
  claim if succeeds { is_true_report(result.report, rules, widths) }
  claim if succeeds {
    every at, finding in result.report {
      finding.is_hidden() == not any key: List<u64> { is_first_match(at, key, rules, widths) }
    }
  }

  claim if succeeds {
    every at, finding in result.report {
      if finding.is_hidden() { result.table.shares[at].entries == 0 }
    }
  }

  // Some entry tests each tag.
  claim if succeeds {
    every n in 0..result.table.encoder.tag_bits().size {
      any entry in result.table.entries { entry.tests_tag(n, widths.size) }
    }
  }

  // The rest is as for `compile`.
  claim if succeeds {
    every key: List<u64> {
      (result.table.encoder.encode(key) succeeds) == key_fits(key, widths)
    }
  }

  claim if succeeds { result.table.has_default(default_outcome) }
  claim if succeeds { result.table.has_columns_for(widths) }
  claim if succeeds { result.table.has_shares_for(rules, widths) }
  claim if succeeds {
    result.table.encoder.tag_bits().size <= spare_bits and result.table.entries.size <= max_entries
  }

  // `max_entries` is only compared with the finished rows. The lemma below rests on these two.
  claim if every rule in rules { rule.fits(widths) } {
    if trim_within(
      max_steps,
      goals_for(rules, widths, default_outcome),
      widths,
      spare_bits,
    ) returns found {
      if found.rows.size <= max_entries { succeeds } else { fails TooManyEntries }
    }
  }

  claim if succeeds {
    trim_within(max_steps, goals_for(rules, widths, default_outcome), widths, spare_bits).rows.size
      == result.table.entries.size
  }

  goals = goals_for(rules, widths, default_outcome)
  TrimmedRows { rows, tags, report } = trim_within(max_steps, goals, widths, spare_bits)
  proof report_is_true(report, goals, rules, widths)
  if rows.size > max_entries { fail TooManyEntries { max_entries } }

  // The rows are all needed and give the rules' outcomes, so the same goes for the entries.
  prove are_all_needed(rows, tags) and every key: List<u64> {
    if key_fits(key, widths) {
      (decide(rows, tags, key, none) else default_outcome)
        == outcome_by_rules(rules, key, default_outcome)
    }
  }

  proof needed_rows_avoid_default(rows, tags, goals, default_outcome)
  Trimmed { table: table_of(rows, tags, goals, rules, widths, default_outcome), report }
}

// `max_entries` refuses just the trimmed tables that are longer than it, and has no other effect.
pub proof fn max_entries_judges_the_trimmed_table(
  widths: [Width],
  rules: [Rule],
  spare_bits: Size,
  roomy: Size,
  max_entries: Size,
  max_steps: Size,
  default_outcome: Int?,
) {
  claim if compile_trimmed(
    widths, rules, spare_bits, roomy, max_steps, default_outcome,
  ) returns trimmed {
    if trimmed.table.entries.size <= max_entries {
      compile_trimmed(widths, rules, spare_bits, max_entries, max_steps, default_outcome) == trimmed
    } else {
      compile_trimmed(
        widths, rules, spare_bits, max_entries, max_steps, default_outcome,
      ) fails TooManyEntries
    }
  }
}

// Does all of the work that `max_steps` limits.
fn trim_within(max_steps: Size, goals: [Goal], widths: [Width], spare_bits: Size) -> TrimmedRows {
  proved require are_fresh(goals) and every goal in goals { goal.is_inside(whole_fields(widths)) }

  var work = Work.new(max_steps)
  report = find_hidden(goals, widths.size, edit work)
  TaggedRows { rows, tags } = trimmed_rows(goals, report, widths, spare_bits, edit work)
  TrimmedRows { rows, tags, report }
}

// The table is made as if the hidden rules weren't there. But tags and blocking are chosen
// greedily, so even once it's trimmed, that can be longer than the table that `compile` makes. Then
// that one is trimmed instead.
fn trimmed_rows(
  goals: [Goal],
  report: [Finding],
  widths: [Width],
  spare_bits: Size,
  edit work: Work,
) -> TaggedRows {
  proved require work.is_limited and can_trim(goals, report, widths)
  claim never panics except ["deep recursion"]
  claim if succeeds {
    are_rows_for(result.rows, result.tags, goals, report, widths)
  }

  claim if succeeds {
    are_all_needed(result.rows, result.tags) and result.tags.size <= spare_bits
  }

  claim if succeeds {
    are_all_tested(result.tags, result.rows) and tags_fit(result.tags, widths)
  }

  claim if succeeds and draft_for(goals, choose_tags(goals, spare_bits)) is some(untrimmed) {
    result.rows.size <= untrimmed.size
  }

  live = without_hidden(goals, report)
  tags = choose_tags_within(live, spare_bits, edit work)
  built = live_rows(live, report, widths, tags, no_limit, edit work) else work.give_up()
  proof rows_suit_hidden_too(built, tags, goals, live, report, widths)
  trimmed = trim(built, tags, goals, report, widths, edit work)

  // `compile` chooses these tags too, whatever its limit, so they aren't work that trimming adds.
  usual_tags = choose_tags(goals, spare_bits)
  size = trimmed.rows.size
  if size > 0 and live_rows(goals, report, widths, usual_tags, size - 1, edit work) is some(usual) {
    return trim(usual, usual_tags, goals, report, widths, edit work)
  }

  trimmed
}

// Deletes the needless rows and the unused tags. Only the claims use `goals` and `report`.
fn trim(
  rows: [Row],
  tags: [Tag],
  goals: [Goal],
  report: [Finding],
  widths: [Width],
  edit work: Work,
) -> TaggedRows {
  proved require work.is_limited
    and are_rows_for(rows, tags, goals, report, widths)
    and tags_fit(tags, widths)
  claim if succeeds {
    are_rows_for(result.rows, result.tags, goals, report, widths)
  }

  claim if succeeds { are_all_needed(result.rows, result.tags) }
  claim if succeeds {
    are_all_tested(result.tags, result.rows) and tags_fit(result.tags, widths)
  }

  claim if succeeds {
    result.rows.size <= rows.size and result.tags.size <= tags.size
  }

  needed = needed_rows(rows, tags, widths.size, edit work)
  kept = without_unused_tags(needed, tags)
  proof renumbering_changes_nothing(kept.rows, kept.tags, needed, tags)
  kept
}

// Empties each hidden goal, so that it holds its rule's place but takes no rows and wants no tags.
fn without_hidden(goals: [Goal], report: [Finding]) -> List<Goal> {
  proved require are_fresh(goals) and report.size == goals.size
  claim never panics
  claim is_live_part(result, goals, report)

  var live = copy goals
  for at, finding in report {
    if finding.is_hidden() {
      live[at].sets = List.filled(goals[at].sets.size, ValueSet.empty())
    }
  }

  live
}

// Makes the rows that `compile` would, and returns those of the rules that aren't hidden. The
// result is none if `compile` would make more than `limit` rows in all.
fn live_rows(
  goals: [Goal],
  report: [Finding],
  widths: [Width],
  tags: [Tag],
  limit: Size,
  edit work: Work,
) -> List<Row>? {
  proved require can_trim(goals, report, widths)
  claim never panics except ["deep recursion"]
  claim if succeeds and result is some(rows) { are_rows_for(rows, tags, goals, report, widths) }
  claim if succeeds and draft_for(goals, tags) is some(whole) {
    if result is some(rows) { rows.size <= whole.size } else { whole.size > limit }
  }

  rows = try rows_within(goals, tags, limit, edit work)
  prove every row in rows { row.rule < report.size }
  rows.filter(row => not report[row.rule].is_hidden())
}
