part of rangemask

spec fn outcome_by_goals(goals: [Goal], tags: [Tag], key: [u64]) -> Int? {
  if goals.size == 0 { return none }
  goals[0].decide(tags, key, outcome_by_goals(goals[1..], tags, key))
}

// The default is only ever written as none, so outcomes that differ still do once it's filled in.
spec fn avoids(outcome: Int?, default_outcome: Int?) -> Bool {
  outcome is none or outcome != default_outcome
}

spec fn all_avoid(rows: [Row], default_outcome: Int?) -> Bool {
  every row in rows { avoids(row.outcome, default_outcome) }
}

spec fn tags_fit(tags: [Tag], widths: [Width]) -> Bool {
  every tag in tags {
    tag.field < widths.size and tag.set.is_inside(whole_fields(widths)[tag.field])
  }
}

// No prefix expansion of the goal has fewer entries.
spec fn is_short_for(count: Int, goal: Goal) -> Bool {
  every choices: Expansion {
    if goal.expands_to(choices) { count <= product_of_sizes(choices) }
  }
}

// The rows are in the goals' order, and no goal has more of them than it would take as prefixes.
spec fn are_shared_among(rows: [Row], goals: [Goal]) -> Bool {
  are_in_order(rows)
    and (every row in rows { row.rule < goals.size })
    and every at, goal in goals { is_short_for(rows_of_rule(rows, at), goal) }
}

// The new rows count for this goal alone, which has no others.
proof fn rows_join_the_shares(rows: [Row], later: [Row], at: Int, goals: [Goal]) {
  require 0 <= at < goals.size and is_short_for(rows.size, goals[at])
  require are_shared_among(later, goals)
  require (every row in rows { row.rule == at }) and every row in later { row.rule > at }
  claim are_shared_among(rows + later, goals)
}

spec fn is_goal_for(goal: Goal, rule: Rule, widths: [Width]) -> Bool {
  goal.tags.is_empty() and are_sets_of(goal.sets, rule, widths)
}

proof fn same_plain_size(goal: Goal, rule: Rule, widths: [Width], size: Int?) {
  require is_goal_for(goal, rule, widths) and goal.has_plain_size(size)
  claim is_plain_size(size, rule, widths)
}

proof fn same_outcome(
  goals: [Goal],
  rules: [Rule],
  widths: [Width],
  default_outcome: Int?,
  tags: [Tag],
  key: List<u64>,
) {
  require goals.size == rules.size and key_fits(key, widths)
  require every at, goal in goals {
    is_goal_for(goal, rules[at], widths)
      and (goal.outcome else default_outcome) == rules[at].outcome
  }

  claim (outcome_by_goals(goals, tags, key) else default_outcome)
    == outcome_by_rules(rules, key, default_outcome)

  if goals.size > 0 {
    same_outcome(goals[1..], rules[1..], widths, default_outcome, tags, key)
  }
}

// The table that the goals come to when there's no limit, or none if it can't be held at all.
spec fn draft_for(goals: [Goal], tags: [Tag]) -> Draft? {
  if goals.size == 0 { return Draft.new() }
  later = try draft_for(goals[1..], tags)
  if not (goals[0].tags.is_empty() and are_valid(later.listed(), goals[0].sets.size, tags)) {
    return none
  }

  with_goal(later, goals[0], tags)
}

// One step of `rows_within`, with no limit. Only proofs call this.
fn with_goal(later: Draft, goal: Goal, tags: [Tag]) -> Draft? {
  proved require goal.tags.is_empty() and are_valid(later.listed(), goal.sets.size, tags)

  plan = shortest_plan(goal, later, tags)
  if (try plan.size()) > no_limit - later.size { return none }

  var draft = copy later
  draft.put_in_front(plan.rows(goal, tags))
  draft
}

proof fn drafts_only_grow(goals: [Goal], tags: [Tag], at: Int) {
  require 0 <= at <= goals.size
  decreases at
  claim if draft_for(goals, tags) is some(whole) {
    draft_for(goals[at..], tags) is some(part) and part.size <= whole.size
  }

  if at > 0 { drafts_only_grow(goals, tags, at - 1) }
}

spec fn expand_goals(expansions: [Expansion], goals: [Goal]) -> Bool {
  expansions.size == goals.size and every at, goal in goals { goal.expands_to(expansions[at]) }
}

proof fn total_size_splits(expansions: [Expansion], at: Int) {
  require 0 <= at < expansions.size
  claim total_size(expansions[at..])
    == product_of_sizes(expansions[at]) + total_size(expansions[at + 1..])
  claim total_size(expansions[at..]) <= total_size(expansions)
}
