// The steps from rules to a table that `compile` and `compile_trimmed` share.

part of rangemask

// About what a row takes in memory, with its copies.
const bytes_per_row = 300
const bytes_per_row_field = 60

// A rule that gives the default gets a goal with no outcome. So its keys look just like those that
// match nothing, and no row is spent on telling them apart.
fn goals_for(rules: [Rule], widths: [Width], default_outcome: Int?) -> List<Goal> {
  claim succeeds == every rule in rules { rule.fits(widths) }
  claim if succeeds {
    every goal in result { avoids(goal.outcome, default_outcome) }
  }

  claim if succeeds {
    result.size == rules.size
      and every at, goal in result { goal.rule == at and is_goal_for(goal, rules[at], widths) }
  }

  claim if succeeds {
    every tags: List<Tag>, key: List<u64> {
      if key_fits(key, widths) {
        (outcome_by_goals(result, tags, key) else default_outcome)
          == outcome_by_rules(rules, key, default_outcome)
      }
    }
  }

  var goals = List<Goal>()
  for index, rule in rules {
    outcome = if rule.outcome == default_outcome { none } else { rule.outcome }
    goals.push(Goal { rule: index, sets: value_sets(rule, index, widths), outcome })
  }

  prove every tags: List<Tag>, key: List<u64> {
    if key_fits(key, widths) {
      (outcome_by_goals(goals, tags, key) else default_outcome)
        == outcome_by_rules(rules, key, default_outcome)
    }
  } by {
    same_outcome(goals, rules, widths, default_outcome, tags, key)
  }

  goals
}

// Plans each goal from the last to the first, and puts its rows in front of the later ones'. The
// result is none if there would be more than `limit` rows.
fn rows_within(goals: [Goal], tags: [Tag], limit: Size, edit work: Work) -> List<Row>? {
  proved require are_fresh(goals)
  claim never panics except ["deep recursion"]
  claim if not work.is_limited { succeeds }

  // Rows are only listed once they're known to fit.
  claim before Plan.rows(plan, _, _) { plan.row_count() <= limit }

  // Neither limit changes the rows.
  claim if succeeds and not work.is_limited and result is not none {
    draft_for(goals, tags) is not none
  }

  claim if succeeds and result is some(rows) { rows.size <= limit }
  claim if succeeds and draft_for(goals, tags) is some(whole) {
    if result is some(rows) {
      identical(rows, whole.listed()) and rows.size == whole.size
    } else {
      whole.size > limit
    }
  }

  claim every expansions: List<Expansion> {
    if succeeds and expand_goals(expansions, goals) and total_size(expansions) <= limit {
      result is not none
    }
  }

  claim if succeeds and result is some(rows) {
    if goals.size > 0 { are_valid(rows, goals[0].sets.size, tags) } else { rows.is_empty() }
  }

  claim if succeeds and result is some(rows) {
    every key: List<u64> {
      decide(rows, tags, key, none) == outcome_by_goals(goals, tags, key)
    }
  }

  claim if succeeds and result is some(rows) {
    every outer: List<Prefix> {
      if every goal in goals { goal.is_inside(outer) } {
        every row in rows { row.region.is_inside(outer) }
      }
    }
  }

  claim if succeeds and result is some(rows) { are_shared_among(rows, goals) }
  claim if succeeds and result is some(rows) { can_spare_hidden_rows(0, rows, tags, goals) }

  var draft = Draft.new()
  for at, goal in reverse goals {
    // The draft acts just as the rules that it has so far do.
    invariant every key: List<u64> {
      draft.outcome(tags, key) == outcome_by_goals(goals[at..], tags, key)
    }

    invariant are_shared_among(draft.listed(), goals)
      and every row in draft.listed() { row.rule >= at }

    invariant if at < goals.size {
      are_valid(draft.listed(), goals[0].sets.size, tags)
    } else {
      draft.listed().is_empty()
    }

    invariant every outer: List<Prefix> {
      if every each in goals { each.is_inside(outer) } {
        every row in draft.listed() { row.region.is_inside(outer) }
      }
    }

    invariant can_spare_hidden_rows(at, draft.listed(), tags, goals) and draft.size <= limit
    invariant if draft_for(goals[at..], tags) is some(unlimited) {
      identical(unlimited, draft)
    } else {
      work.is_limited
    }

    invariant every expansions: List<Expansion> {
      if expand_goals(expansions, goals) { draft.size <= total_size(expansions[at..]) }
    }

    proof drafts_only_grow(goals, tags, at)
    plan = paid_plan(goal, draft, tags, edit work)

    // The rule's plan is no longer than any expansion of it, so it leaves room for the others'.
    prove every expansions: List<Expansion> {
      if expand_goals(expansions, goals) {
        draft.size + plan.row_count() <= total_size(expansions[at..]) <= total_size(expansions)
      }
    } by {
      total_size_splits(expansions, at)
    }

    size = try plan.size()
    if size > limit - draft.size { return none }

    work.keep(size, bytes_per_row + bytes_per_row_field * goal.sets.size)
    rows = plan.rows(goal, tags)
    proof rows_join_the_shares(rows, draft.listed(), at, goals)
    prove every key: List<u64> {
      decide(rows, tags, key, draft.outcome(tags, key))
          == goal.decide(tags, key, draft.outcome(tags, key))
        and if in_sets(goal.sets, key) { any_holds(rows, tags, key) }
    }

    proof hidden_rows_stay_spare(rows, draft.listed(), at, tags, goals)
    spec later = draft
    draft.put_in_front(rows)
    prove if with_goal(later, goal, tags) is some(unlimited) {
      identical(unlimited, draft)
    } else {
      work.is_limited
    }
  }

  draft.rows()
}

fn shares_of(rows: [Row], goals: [Goal]) -> List<Share> {
  proved require every row in rows { row.rule < goals.size }
  claim result.size == goals.size and result.sum(share => share.entries) == rows.size
  claim every at, share in result {
    share.entries == rows_of_rule(rows, at) and goals[at].has_plain_size(share.plain_entries)
  }

  var shares = goals.map(goal => {
    Share { entries: 0, blocking_entries: 0, plain_entries: plain_size(goal) }
  })

  for done, row in rows {
    invariant every at, share in shares {
      share.blocking_entries <= share.entries <= done
        and share.entries == rows_of_rule(rows[..done], at)
        and goals[at].has_plain_size(share.plain_entries)
    }

    shares[row.rule].entries += 1
    if row.is_blocking { shares[row.rule].blocking_entries += 1 }
  }

  shares
}

// Only the claims use `rules`.
fn table_of(
  rows: [Row],
  tags: [Tag],
  goals: [Goal],
  rules: [Rule],
  widths: [Width],
  default_outcome: Int?,
) -> Table {
  proved require are_valid(rows, widths.size, tags) and tags_fit(tags, widths)
  proved require every row in rows { row.region.is_inside(whole_fields(widths)) }
  proved require are_shared_among(rows, goals) and goals.size == rules.size
  proved require every at, goal in goals { is_goal_for(goal, rules[at], widths) }
  claim result.has_columns_for(widths) and result.has_default(default_outcome)
  claim result.has_shares_for(rules, widths)
  claim every at, share in result.shares { share.entries == rows_of_rule(rows, at) }
  claim result.entries.size == rows.size and result.encoder.tag_bits().size == tags.size
  claim result.encoder.column_widths().sum() == widths.sum() + tags.size
  claim every key: List<u64> {
    (result.encoder.encode(key) succeeds) == key_fits(key, widths)
  }

  claim every key: List<u64> {
    if key_fits(key, widths) {
      outcome_by_entries(result.entries, result.encoder.encode(key), default_outcome)
        == (decide(rows, tags, key, none) else default_outcome)
    }
  }

  // If the rows are trimmed, so is the table.
  claim if are_all_tested(tags, rows) {
    every n in 0..tags.size {
      any entry in result.entries { entry.tests_tag(n, widths.size) }
    }
  }

  claim if are_all_needed(rows, tags) and all_avoid(rows, default_outcome) {
    every at in 0..rows.size {
      any key: List<u64> {
        key_fits(key, widths)
          and if result.encoder.encode(key) returns words {
            outcome_by_entries(result.entries.without(at), words, default_outcome)
              != (decide(rows, tags, key, none) else default_outcome)
          }
      }
    }
  }

  shares = shares_of(rows, goals)
  prove every at, share in shares { is_plain_size(share.plain_entries, rules[at], widths) } by {
    same_plain_size(goals[at], rules[at], widths, share.plain_entries)
  }

  prove every tag in tags { ranges_fit(tag.set.ranges, widths[tag.field]) } by {
    ranges_inside_fit(tag, widths)
  }

  encoder = entries.encoder_for(widths, tags, default_outcome)
  listed = entries.entries_for(rows, encoder)
  prove every at in 0..rows.size, key: List<u64> {
    if depends_on(rows, at, tags, key) and all_avoid(rows, default_outcome) {
      key_fits(key, widths)
        and if encoder.encode(key) returns words {
          outcome_by_entries(listed.without(at), words, default_outcome)
            != (decide(rows, tags, key, none) else default_outcome)
        }
    }
  } by {
    deleting_changes_outcome(rows, at, tags, key)
    rows_avoid_default(rows.without(at), tags, key, default_outcome)
    keys_inside_fit(rows[at], tags, key, widths)
  }

  Table { entries: listed, encoder, shares }
}
