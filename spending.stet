// Chooses the sets of values that get the spare bits. Any choice gives a correct table, so the
// estimates here only affect its length.

import ./drafts { Draft }
import ./plans { Goal, Plan, are_fresh, hull_plan, shortest_plan }
import ./rows { are_valid }
import ./tags { Tag }

// While rules are measured, one that takes more rows than this is replaced by its hull. The table
// without tags may be far too large to build, even when the one with tags is small.
const largest_measured_rule = 256

// So is one that would take the measured rows past a fixed allowance plus some for each rule, which
// keeps their memory close to the rules' own. `max_entries` isn't used for this, since the tags,
// and so the table's length, would then depend on it.
const measured_rows_allowance = 1 << 14
const measured_rows_per_rule = 16

// What one field adds to a rule: its prefixes multiply the rows, and its blocking rows add to them.
data FieldCost { prefixes: Size, blocking_rows: Int }

const tagged_cost = FieldCost { prefixes: 1, blocking_rows: 0 }

// A set that could be tagged, and the rules that test it.
data Candidate { tag: Tag, rules: List<Size>, saving: Int = Int.max_value() }

pub spec fn is_tested_in(goals: [Goal], tag: Tag) -> Bool {
  any goal in goals {
    tag.field < goal.sets.size and identical(goal.sets[tag.field], tag.set)
  }
}

spec fn Candidate.is_among(self, goals: [Goal]) -> Bool {
  is_tested_in(goals, @tag) and every rule in @rules { rule < goals.size }
}

spec fn are_costs_of(costs: [List<FieldCost>], goals: [Goal]) -> Bool {
  costs.size == goals.size and every fields in costs { fields.size == goals[0].sets.size }
}

// Spends each bit on the set whose tag would save the most rows, over all the rules that test it.
pub fn choose_tags(goals: [Goal], spare_bits: Size) -> List<Tag> {
  proved require are_fresh(goals)
  claim never panics except ["deep recursion"]
  claim terminates
  claim result.size <= spare_bits
  claim every tag in result { is_tested_in(goals, tag) }

  if spare_bits == 0 { return [] }

  var candidates = candidates_in(goals)
  if candidates.size <= spare_bits { return candidates.map(candidate => candidate.tag) }

  var costs = measure(goals), chosen = List<Tag>()
  while chosen.size < spare_bits {
    decreases (spare_bits - chosen.size, candidates.sum(each => each.saving - Int.min_value()))
    invariant every candidate in candidates { candidate.is_among(goals) }

    // Savings only fall as tags are chosen, so the leader wins if its figure is still right.
    leader = candidates.find_max_by(each => each.saving) else panic("candidates outnumber the bits")
    saving = saving_of(candidates[leader], costs)
    if saving < candidates[leader].saving {
      candidates[leader].saving = saving
      continue
    }

    winner = candidates.remove(leader)
    for rule in winner.rules { costs[rule][winner.tag.field] = tagged_cost }
    chosen.push(winner.tag)
  }

  chosen
}

// Finds the sets that take more than one prefix, in rules that can match.
fn candidates_in(goals: [Goal]) -> List<Candidate> {
  proved require are_fresh(goals)
  claim every candidate in result { candidate.is_among(goals) }

  var users = Map<Tag, List<Size>>()
  for goal in goals {
    if goal.sets.any(set => set.ranges.is_empty()) { continue }
    for field, set in goal.sets {
      if set.prefixes().size > 1 { users.get_or_insert(Tag { field, set }, []).push(goal.rule) }
    }
  }

  users.map((tag, rules) => Candidate { tag, rules })
}

// Compiles the rules without tags, so that no bit goes to a range that blocking already makes
// cheap.
fn measure(goals: [Goal]) -> List<List<FieldCost>> {
  proved require are_fresh(goals)
  claim are_costs_of(result, goals)

  var draft = Draft.new(), costs = List<List<FieldCost>>()
  for at, goal in reverse goals {
    invariant costs.size == goals.size - at
    invariant goals.size > 0 and are_valid(draft.listed(), goals[0].sets.size, [])
      or draft.listed().is_empty()

    // The rows that are kept stay within the allowance.
    invariant draft.size <= measured_rows_allowance + measured_rows_per_rule * costs.size

    var plan = shortest_plan(goal, draft, [])
    costs.push(costs_in(plan))

    room = measured_rows_allowance + measured_rows_per_rule * costs.size - draft.size
    if (plan.size() else Int.max_value()) > min(room, largest_measured_rule) {
      plan = hull_plan(goal)
    }

    draft.put_in_front(plan.rows(goal, []))
  }

  costs.reversed()
}

fn costs_in(plan: Plan) -> List<FieldCost> {
  proved require every hole in plan.holes { hole.field < plan.choices.size }
  claim result.size == plan.choices.size

  var costs = plan.choices.map(prefixes => FieldCost { prefixes: prefixes.size, blocking_rows: 0 })
  for hole in plan.holes {
    edit cost = costs[hole.field]
    cost.blocking_rows = cost.blocking_rows.saturating_add(hole.price)
  }

  costs
}

// This saturates, since a saving beyond an Int only has to outrank the smaller ones.
fn saving_of(candidate: Candidate, costs: [List<FieldCost>]) -> Int {
  proved require every rule in candidate.rules {
    rule < costs.size and candidate.tag.field < costs[rule].size
  }

  var total = 0
  for rule in candidate.rules {
    var combinations = 1
    for field, cost in costs[rule] {
      factor = if field == candidate.tag.field { cost.prefixes - 1 } else { cost.prefixes }
      combinations = combinations.saturating_mul(factor)
    }

    blocking_rows = costs[rule][candidate.tag.field].blocking_rows
    total = total.saturating_add(combinations).saturating_add(blocking_rows)
  }

  total
}
