part of rangemask

spec fn is_shown(report: [Finding], at: Int) -> Bool {
  0 <= at < report.size and report[at] is :reached_by(_)
}

spec fn shown(rows: [Row], report: [Finding]) -> [Row] {
  rows.filter(row => is_shown(report, row.rule))
}

// A goal before this one that isn't hidden accepts the key.
spec fn is_taken_before(at: Int, key: [u64], goals: [Goal], report: [Finding]) -> Bool {
  any n, goal in goals { n < at and is_shown(report, n) and in_sets(goal.sets, key) }
}

spec fn can_trim(goals: [Goal], report: [Finding], widths: [Width]) -> Bool {
  are_fresh(goals) and report.size == goals.size and every at, goal in goals {
    goal.is_inside(whole_fields(widths)) and every key: List<u64> {
      if not is_shown(report, at) and in_sets(goal.sets, key) {
        is_taken_before(at, key, goals, report)
      }
    }
  }
}

// The rows are a table for the goals from `start` on, for the keys that get that far.
spec fn are_rows_from(
  start: Int,
  rows: [Row],
  tags: [Tag],
  goals: [Goal],
  report: [Finding],
  widths: [Width],
) -> Bool {
  0 <= start <= goals.size
    and are_valid(rows, widths.size, tags)
    and are_in_order(rows)
    and (every row in rows {
      row.rule >= start
        and is_shown(report, row.rule)
        and row.region.is_inside(whole_fields(widths))
    })
    and (every at, goal in goals { is_short_for(rows_of_rule(rows, at), goal) })
    and every key: List<u64> {
      is_taken_before(start, key, goals, report)
        or decide(rows, tags, key, none) == outcome_by_goals(goals[start..], [], key)
    }
}

spec fn are_rows_for(
  rows: [Row],
  tags: [Tag],
  goals: [Goal],
  report: [Finding],
  widths: [Width],
) -> Bool {
  are_rows_from(0, rows, tags, goals, report, widths)
}

proof fn fresh_goals_ignore_tags(goals: [Goal], tags: [Tag], key: List<u64>) {
  require every goal in goals { goal.tags.is_empty() }
  claim outcome_by_goals(goals, tags, key) == outcome_by_goals(goals, [], key)
}

proof fn rows_go_in_front(
  rows: [Row],
  later: [Row],
  at: Int,
  tags: [Tag],
  goals: [Goal],
  report: [Finding],
  widths: [Width],
) {
  require 0 <= at < goals.size and can_trim(goals, report, widths)
  require are_rows_from(at + 1, shown(later, report), tags, goals, report, widths)
  require are_valid(rows, widths.size, tags) and is_short_for(rows.size, goals[at])
  require every row in rows {
    row.rule == at and row.region.is_inside(whole_fields(widths))
  }

  require every key: List<u64> {
    decide(rows, tags, key, outcome_by_goals(goals[at + 1..], tags, key))
        == outcome_by_goals(goals[at..], tags, key)
      and if in_sets(goals[at].sets, key) { any_holds(rows, tags, key) }
  }

  claim are_rows_from(at, shown(rows + later, report), tags, goals, report, widths)

  rest = shown(later, report)
  prove every key: List<u64> {
    outcome_by_goals(goals[at..], tags, key) == outcome_by_goals(goals[at..], [], key)
      and outcome_by_goals(goals[at + 1..], tags, key) == outcome_by_goals(goals[at + 1..], [], key)
  } by {
    fresh_goals_ignore_tags(goals[at..], tags, key)
  }

  if is_shown(report, at) {
    prove identical(shown(rows + later, report), rows + rest)
    prove every rule in 0..goals.size {
      rows_of_rule(rows + rest, rule)
        == if rule == at { rows.size } else { rows_of_rule(rest, rule) }
    }
  } else {
    prove identical(shown(rows + later, report), rest)
  }
}

// Whichever goals are hidden, the rows are still a table without theirs.
spec fn can_spare_hidden_rows(start: Int, rows: [Row], tags: [Tag], goals: [Goal]) -> Bool {
  opaque
  every report: List<Finding>, widths: List<Width> {
    if can_trim(goals, report, widths) {
      are_rows_from(start, shown(rows, report), tags, goals, report, widths)
    }
  }
}

proof fn hidden_rows_stay_spare(rows: [Row], later: [Row], at: Int, tags: [Tag], goals: [Goal]) {
  require 0 <= at < goals.size and can_spare_hidden_rows(at + 1, later, tags, goals)
  require are_valid(rows, goals[at].sets.size, tags) and is_short_for(rows.size, goals[at])
  require every row in rows { row.rule == at }
  require every outer: List<Prefix> {
    if goals[at].is_inside(outer) {
      every row in rows { row.region.is_inside(outer) }
    }
  }

  require every key: List<u64> {
    decide(rows, tags, key, outcome_by_goals(goals[at + 1..], tags, key))
        == outcome_by_goals(goals[at..], tags, key)
      and if in_sets(goals[at].sets, key) { any_holds(rows, tags, key) }
  }

  claim can_spare_hidden_rows(at, rows + later, tags, goals)

  prove every report: List<Finding>, widths: List<Width> {
    if can_trim(goals, report, widths) {
      are_rows_from(at, shown(rows + later, report), tags, goals, report, widths)
    }
  } by {
    prove whole_fields(widths).size == widths.size
    rows_go_in_front(rows, later, at, tags, goals, report, widths)
  }
}

// `live` is the goals, except that the hidden ones may accept fewer keys.
spec fn is_live_part(live: [Goal], goals: [Goal], report: [Finding]) -> Bool {
  live.size == goals.size and every at, goal in goals {
    if is_shown(report, at) {
      identical(live[at], goal)
    } else {
      live[at].rule == at
        and live[at].tags.is_empty()
        and live[at].sets.size == goal.sets.size
        and every set in live[at].sets { set.ranges.is_empty() }
    }
  }
}

proof fn hidden_goals_decide_nothing(
  goals: [Goal],
  live: [Goal],
  report: [Finding],
  widths: [Width],
  at: Int,
  key: List<u64>,
) {
  require can_trim(goals, report, widths) and is_live_part(live, goals, report)
  require 0 <= at <= goals.size and not is_taken_before(at, key, goals, report)
  decreases goals.size - at
  claim outcome_by_goals(live[at..], [], key) == outcome_by_goals(goals[at..], [], key)

  if at < goals.size and not in_sets(goals[at].sets, key) {
    hidden_goals_decide_nothing(goals, live, report, widths, at + 1, key)
  }
}

proof fn rows_suit_hidden_too(
  rows: [Row],
  tags: [Tag],
  goals: [Goal],
  live: [Goal],
  report: [Finding],
  widths: [Width],
) {
  require can_trim(goals, report, widths) and is_live_part(live, goals, report)
  require are_rows_for(rows, tags, live, report, widths)
  claim are_rows_for(rows, tags, goals, report, widths)

  prove every key: List<u64> {
    outcome_by_goals(live, [], key) == outcome_by_goals(goals, [], key)
  } by {
    hidden_goals_decide_nothing(goals, live, report, widths, 0, key)
  }
}

proof fn renumbered_rows_decide_alike(
  rows: [Row],
  tags: [Tag],
  originals: [Row],
  original_tags: [Tag],
  key: List<u64>,
) {
  require rows.size == originals.size
  require every at, row in rows { is_renumbered(row, tags, originals[at], original_tags) }
  claim decide(rows, tags, key, none) == decide(originals, original_tags, key, none)
}

proof fn renumbering_changes_nothing(
  rows: [Row],
  tags: [Tag],
  originals: [Row],
  original_tags: [Tag],
) {
  require rows.size == originals.size and are_all_needed(originals, original_tags)
  require every at, row in rows { is_renumbered(row, tags, originals[at], original_tags) }
  claim are_all_needed(rows, tags)
  claim every rule: Size { rows_of_rule(rows, rule) == rows_of_rule(originals, rule) }
  claim every key: List<u64> {
    decide(rows, tags, key, none) == decide(originals, original_tags, key, none)
  } by {
    renumbered_rows_decide_alike(rows, tags, originals, original_tags, key)
  }

  prove every at in 0..rows.size, key: List<u64> {
    if depends_on(originals, at, original_tags, key) { depends_on(rows, at, tags, key) }
  } by {
    renumbered_rows_decide_alike(rows[at + 1..], tags, originals[at + 1..], original_tags, key)
  }
}

proof fn deleting_changes_outcome(rows: [Row], at: Int, tags: [Tag], key: List<u64>) {
  require depends_on(rows, at, tags, key)
  claim decide(rows.without(at), tags, key, none) != decide(rows, tags, key, none)
}

proof fn goals_avoid_default(goals: [Goal], key: List<u64>, default_outcome: Int?) {
  require every goal in goals { avoids(goal.outcome, default_outcome) }
  claim avoids(outcome_by_goals(goals, [], key), default_outcome)
}

proof fn rows_avoid_default(rows: [Row], tags: [Tag], key: List<u64>, default_outcome: Int?) {
  require all_avoid(rows, default_outcome)
  claim avoids(decide(rows, tags, key, none), default_outcome)
}

proof fn first_match_decides(rows: [Row], at: Int, tags: [Tag], key: List<u64>) {
  require depends_on(rows, at, tags, key)
  claim decide(rows, tags, key, none) == rows[at].outcome
}

// A row that's needed decides some key, so its outcome is one that the goals give.
proof fn needed_rows_avoid_default(rows: [Row], tags: [Tag], goals: [Goal], default_outcome: Int?) {
  require are_all_needed(rows, tags)
    and every goal in goals { avoids(goal.outcome, default_outcome) }
  require every key: List<u64> {
    decide(rows, tags, key, none) == outcome_by_goals(goals, [], key)
  }

  claim all_avoid(rows, default_outcome)

  prove every at in 0..rows.size, key: List<u64> {
    if depends_on(rows, at, tags, key) { avoids(rows[at].outcome, default_outcome) }
  } by {
    first_match_decides(rows, at, tags, key)
    goals_avoid_default(goals, key, default_outcome)
  }
}

proof fn keys_inside_fit(row: Row, tags: [Tag], key: List<u64>, widths: [Width]) {
  require row.region.is_inside(whole_fields(widths)) and row.region.holds(tags, key)
  claim key_fits(key, widths)
}

proof fn ranges_inside_fit(tag: Tag, widths: [Width]) {
  require tag.field < widths.size and tag.set.is_inside(whole_fields(widths)[tag.field])
  claim ranges_fit(tag.set.ranges, widths[tag.field])

  prove every range in tag.set.ranges { tag.set.has(range.high) }
}

proof fn report_is_true(report: [Finding], goals: [Goal], rules: [Rule], widths: [Width]) {
  require is_report_on(report, goals) and goals.size == rules.size
  require every at, goal in goals { goal.rule == at and is_goal_for(goal, rules[at], widths) }
  claim is_true_report(report, rules, widths) and can_trim(goals, report, widths)
  claim every at, finding in report {
    finding.is_hidden() == not any key: List<u64> { is_first_match(at, key, rules, widths) }
  }

  prove every at, goal in goals {
    every key: List<u64> {
      in_sets(goal.sets, key) == is_accepted_by(at, key, rules, widths)
    }
  }

  prove every goal in goals { goal.is_inside(whole_fields(widths)) }
}
