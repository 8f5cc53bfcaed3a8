// Chooses the sets of values that get the spare bits. Any choice gives a correct table, so the
// estimates here only affect its length.

import ./counts { Count, capped, capped_sum }
import ./covers { CoverCost, PricedField }
import ./drafts { Draft }
import ./planning { paid_plan }
import ./plans { Goal, Plan, are_fresh, hull_plan }
import ./prefixes { Prefix }
import ./rows { are_valid }
import ./tags { Tag }
import ./work { Work }

// The table without tags may be far too large to build, even when the one with tags is small. So
// while rules are measured, one is replaced by its hull if it would take the rows past a fixed
// allowance plus some for each rule, which keeps their memory close to the rules' own.
// `max_entries` isn't used for this, since the tags, and so the table's length, would then depend
// on it.
const measured_rows_allowance = 1 << 14
const measured_rows_per_rule = 16

// The fixed allowance is for rows of up to this many fields, and shrinks for wider ones.
const measured_row_width = 16

// A rule that takes more rows than this is large. It makes the holes in earlier rules dear, unless
// it gets a tag itself.
const largest_small_rule = 256

// Large rules aren't worth more trials if they're at most one part in this many of the table.
const negligible_part = 64

// A field's holes may only be blocked because another field multiplies its prefixes. Once that one
// has a tag, this one can change to the cover that it would have `alone`.
//
// If the rule is divided, this is for a typical piece, and the field has more than one part.
data FieldCost { planned: CoverCost, alone: CoverCost, parts: Size }

const tagged_cost = CoverCost { prefixes: 1, blocking_rows: 0 }

// Each rule's costs, and the rows of the whole table and of its large rules.
data Measurement { costs: List<List<FieldCost>>, capped_size: Count, capped_large_size: Count }

// A set that could be tagged, and the rules that test it.
data Candidate { tag: Tag, rules: List<Size>, saving: Int = Int.max_value() }

pub spec fn is_tested_in(goals: [Goal], tag: Tag) -> Bool {
  any goal in goals {
    tag.field < goal.sets.size and identical(goal.sets[tag.field], tag.set)
  }
}

spec fn Candidate.is_among(self, goals: [Goal]) -> Bool {
  is_tested_in(goals, @tag) and every rule in @rules { rule < goals.size }
}

spec fn are_costs_of(costs: [List<FieldCost>], goals: [Goal]) -> Bool {
  costs.size == goals.size and every fields in costs { fields.size == goals[0].sets.size }
}

pub fn choose_tags(goals: [Goal], spare_bits: Size) -> List<Tag> {
  proved require are_fresh(goals)
  claim never panics except ["deep recursion"]
  claim terminates
  claim result.size <= spare_bits
  claim every tag in result { is_tested_in(goals, tag) }

  var work = Work.unlimited()
  choose_tags_within(goals, spare_bits, edit work) catch _ { panic("the work has no limit") }
}

// The rules are measured without tags, so that no bit goes to a range that blocking already makes
// cheap. If there are large rules, the bits are spent twice: once as if those get tags, and once as
// if they don't. Either can be far better, so the choice that gives the shorter table wins.
pub fn choose_tags_within(goals: [Goal], spare_bits: Size, edit work: Work) -> List<Tag> {
  proved require are_fresh(goals)
  claim never panics except ["deep recursion"]
  claim terminates
  claim if not work.is_limited { succeeds }
  claim if succeeds { result.size <= spare_bits }
  claim if succeeds {
    every tag in result { is_tested_in(goals, tag) }
  }

  if spare_bits == 0 { return [] }

  candidates = candidates_in(goals)
  if candidates.size <= spare_bits { return candidates.map(candidate => candidate.tag) }

  shrunk = measure(goals, [], edit work, longest_kept: largest_small_rule)
  first = costliest(goals, candidates, shrunk.costs, spare_bits, edit work)
  if shrunk.capped_large_size <= shrunk.capped_size / negligible_part { return first }

  whole = measure(goals, [], edit work)
  second = costliest(goals, candidates, whole.costs, spare_bits, edit work)
  if second.all(tag => first.has(tag)) { return first }

  second_size = measure(goals, second, edit work).capped_size
  if second_size < measure(goals, first, edit work).capped_size { second } else { first }
}

// Spends each bit on the set whose tag would save the most rows, over all the rules that test it.
fn costliest(
  goals: [Goal],
  take candidates: List<Candidate>,
  take costs: List<List<FieldCost>>,
  spare_bits: Size,
  edit work: Work,
) -> List<Tag> {
  proved require are_fresh(goals) and are_costs_of(costs, goals) and spare_bits < candidates.size
  proved require every candidate in candidates { candidate.is_among(goals) }
  claim never panics
  claim terminates
  claim if not work.is_limited { succeeds }
  claim if succeeds { result.size <= spare_bits }
  claim if succeeds {
    every tag in result { is_tested_in(goals, tag) }
  }

  var chosen = List<Tag>()
  while chosen.size < spare_bits {
    decreases (spare_bits - chosen.size, candidates.sum(each => each.saving - Int.min_value()))
    invariant every candidate in candidates { candidate.is_among(goals) }

    // Savings seldom rise as tags are chosen, so the leader wins if its figure hasn't fallen.
    leader = candidates.find_max_by(each => each.saving) else panic("candidates outnumber the bits")
    work.spend(candidates.size)
    work.spend(candidates[leader].rules.size, goals[0].sets.size)
    saving = saving_of(candidates[leader], costs)
    if saving < candidates[leader].saving {
      candidates[leader].saving = saving
      continue
    }

    winner = candidates.remove(leader)
    for rule in winner.rules { _ = apply_tag(edit costs[rule], winner.tag.field) }
    chosen.push(winner.tag)
  }

  chosen
}

// Finds the sets that take more than one prefix, in rules that can match.
fn candidates_in(goals: [Goal]) -> List<Candidate> {
  proved require are_fresh(goals)
  claim every candidate in result { candidate.is_among(goals) }

  var users = Map<Tag, List<Size>>()
  for goal in goals {
    if goal.sets.any(set => set.ranges.is_empty()) { continue }
    for field, set in goal.sets {
      if set.prefixes().size > 1 { users.get_or_insert(Tag { field, set }, []).push(goal.rule) }
    }
  }

  users.map((tag, rules) => Candidate { tag, rules })
}

// Compiles the rules on trial. To the rules before it, one that takes more than `longest_kept` rows
// looks like its hull, which is about what a tag would make of it. That makes the draft wrong as a
// table, so this can't use `rows_within`, which is proved to give the right rows.
fn measure(
  goals: [Goal],
  tags: [Tag],
  edit work: Work,
  longest_kept: Int = Int.max_value(),
) -> Measurement {
  proved require are_fresh(goals)
  claim never panics except ["deep recursion"]
  claim if not work.is_limited { succeeds }
  claim if succeeds { are_costs_of(result.costs, goals) }

  field_count = goals.first()?.sets.size else 0
  allowance = measured_rows_allowance / max(field_count.ceil_div(measured_row_width), 1)

  var draft = Draft.new(), costs = List<List<FieldCost>>()
  var capped_size: Count = 0, capped_large_size: Count = 0
  for at, goal in reverse goals {
    // There's a list of costs for each rule so far.
    invariant costs.size == goals.size - at
    invariant goals.size > 0 and are_valid(draft.listed(), goals[0].sets.size, tags)
      or draft.listed().is_empty()

    // The rows that are kept stay within the allowance.
    invariant draft.size <= allowance + measured_rows_per_rule * costs.size

    var plan = paid_plan(goal, draft, tags, edit work)
    costs.push(costs_in(plan, goal, tags))
    size = capped(plan.size())
    capped_size = capped_size.saturating_add(size)
    if size > largest_small_rule { capped_large_size = capped_large_size.saturating_add(size) }

    room = allowance + measured_rows_per_rule * costs.size - draft.size
    if size > min(room, longest_kept) { plan = hull_plan(goal) }
    draft.put_in_front(plan.rows(goal, tags))
  }

  Measurement { costs: costs.reversed(), capped_size, capped_large_size }
}

fn costs_in(plan: Plan, goal: Goal, tags: [Tag]) -> List<FieldCost> {
  proved require plan.can_list(goal, tags)
  claim result.size == goal.sets.size

  by_size = plan.pieces.sorted_by(piece => capped(piece.size()))
  typical = by_size[by_size.size / 2]
  var prices = List.filled(goal.sets.size, Map<Prefix, Count>())
  for at, hole in typical.layout.holes { prices[hole.field][hole.prefix] = typical.prices[at] }

  List.filled_by(goal.sets.size, field => {
    blocking_rows = capped_sum(prices[field].values())
    planned = CoverCost { prefixes: typical.layout.choices[field].size, blocking_rows }

    // With nothing to multiply its prefixes, the field wouldn't block any other holes.
    alone = if blocking_rows > 0 and typical.layout.blocker is some(blocker) {
      hull = blocker.hull.prefixes[field]
      PricedField { set: goal.sets[field], hull, prices: prices[field] }.cheapest_cover(1).cost()
    } else {
      planned
    }

    FieldCost { planned, alone, parts: plan.parts.get(field) else 1 }
  })
}

// Savings saturate, since one beyond an Int only has to outrank the smaller ones.
fn saving_of(candidate: Candidate, costs: [List<FieldCost>]) -> Int {
  proved require every rule in candidate.rules {
    rule < costs.size and candidate.tag.field < costs[rule].size
  }

  var total = 0
  for rule in candidate.rules {
    var trial = copy costs[rule]
    total = total.saturating_add(apply_tag(edit trial, candidate.tag.field))
  }

  total
}

// Changes a rule's costs to what they'd be with a tag for one field, and returns the rows saved.
fn apply_tag(edit costs: List<FieldCost>, field: Size) -> Int {
  proved require field < costs.size
  claim costs.size == (old costs).size

  untagged = costs[field]
  costs[field] = FieldCost { planned: tagged_cost, alone: tagged_cost, parts: 1 }

  var product: Count = 1, pieces: Count = 1
  for cost in costs {
    product = product.saturating_mul(cost.planned.prefixes)
    pieces = pieces.saturating_mul(cost.parts)
  }

  // The field's parts come to one, which has a single prefix and no holes.
  others = capped_sum(costs.map(cost => cost.planned.blocking_rows))
  before =
    untagged.planned.capped_rows(product).saturating_add(others).saturating_mul(untagged.parts)
  var saving = before - product.saturating_add(others)
  for edit cost in costs {
    weight = product / max(cost.planned.prefixes, 1)
    gain = cost.planned.capped_rows(weight) - cost.alone.capped_rows(weight)
    if gain > 0 {
      cost.planned = cost.alone
      product = weight.saturating_mul(cost.alone.prefixes)
      saving = saving.saturating_add(gain)
    }
  }

  saving.saturating_mul(pieces)
}
