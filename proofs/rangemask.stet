part of rangemask

spec fn outcome_by_goals(goals: [Goal], tags: [Tag], key: [u64]) -> Int? {
  if goals.size == 0 { return none }
  goals[0].decide(tags, key, outcome_by_goals(goals[1..], tags, key))
}

spec fn is_goal_for(goal: Goal, rule: Rule, widths: [Width]) -> Bool {
  goal.outcome == rule.outcome and goal.tags.is_empty() and every key: List<u64> {
    if key_fits(key, widths) { in_sets(goal.sets, key) == rule.matches(key) }
  }
}

proof fn same_outcome(goals: [Goal], rules: [Rule], widths: [Width], tags: [Tag], key: List<u64>) {
  require goals.size == rules.size and key_fits(key, widths)
  require every at, goal in goals { is_goal_for(goal, rules[at], widths) }
  claim outcome_by_goals(goals, tags, key) == outcome_by_rules(rules, key)
}
