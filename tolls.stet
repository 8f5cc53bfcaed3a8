// Charges trimming for planning a rule, before it's planned. The planner doesn't count its own
// steps, so that `compile` doesn't pay for counting. These are estimates of the most it could take.

import ./covers { total_of }
import ./drafts { Draft }
import ./plans { Goal, plain_plan }
import ./prefixes { Prefix }
import ./prices { few_holes }
import ./rows { Region, are_valid }
import ./runs { Run }
import ./tags { Tag }
import ./work { Amount, Work }

// What the planner holds for each range of the rule, at most.
const bytes_per_range = 6000

// Each prefix and hole is found a few times, and then weighed in each round of the search for
// covers. A round splits one field, which at least doubles the rule's combinations.
const steps_per_piece = 500
const steps_per_piece_per_round = 50
const most_rounds = 64

// What the planner does to a later row takes so many steps, and so many more for each field.
table Chore         | steps: Amount | steps_per_field: Amount {
  compare_with_rule | 20            | 1
  copy_out          | 100           | 5
  compare_with_hole | 3             | 1
  repeat_for_hole   | 200           | 4
}

fn Chore.cost(self, count: Amount, field_count: Size) -> Amount {
  count.saturating_mul(@steps + @steps_per_field * field_count)
}

pub fn pay_for_plan(goal: Goal, draft: Draft, tags: [Tag], edit work: Work) {
  proved require goal.tags.is_empty() and are_valid(draft.listed(), goal.sets.size, tags)
  claim never panics except ["deep recursion"]
  claim terminates
  claim if not work.is_limited { succeeds }

  if not work.is_limited { return }

  field_count = goal.sets.size
  work.spend(tags.size + steps_per_piece, field_count + 1)
  work.borrow(total_of(goal.sets.map(set => set.ranges.size)), bytes_per_range)
  for set in goal.sets { work.spend(set.prefixes().size, steps_per_piece) }

  // Nothing is blocked in a rule that's this short.
  tagged = goal.using(tags)
  plain_size = plain_plan(tagged).size() else Int.max_value()
  if plain_size <= 2 { return }

  hull = Region { prefixes: tagged.sets.map(set => set.hull() else panic("no set is empty")) }
  holes = List.filled_by(field_count, field => tagged.sets[field].holes_in(hull.prefixes[field]))
  rounds = min(holes.count(each => not each.is_empty()), most_rounds)
  for field, set in tagged.sets {
    pieces = holes[field].size + set.prefixes().size
    work.spend(pieces, steps_per_piece + steps_per_piece_per_round * rounds)
  }

  work.spend(Chore.compare_with_rule.cost(draft.comparisons_with(hull), field_count))
  for run in draft.within(hull, tags).runs {
    work.spend(run.size(), steps_against(run, holes, plain_size))
  }
}

// The steps that it takes to weigh each row of a later run against each field's holes.
fn steps_against(run: Run, holes: [List<Prefix>], plain_size: Amount) -> Amount {
  proved require run.bounds().prefixes.size == holes.size

  var steps = Chore.copy_out.cost(1, holes.size)
  for field, prefixes in holes {
    own = run.bounds().prefixes[field]
    rest = prefixes[prefixes.partition_point(hole => hole.high < own.low)..]
    reached = rest.partition_point(hole => hole.low <= own.high)

    // In a long list, a row is only counted against most of the holes that it reaches. It's
    // compared with each area of those that are chosen, which are fewer than the plain expansion's
    // rows.
    comparisons = min(prefixes.size, few_holes) + min(prefixes.size, plain_size) / 64
    repeats = min(reached, max(few_holes, plain_size))
    steps = steps
      .saturating_add(reached)
      .saturating_add(Chore.compare_with_hole.cost(comparisons, holes.size))
      .saturating_add(Chore.repeat_for_hole.cost(repeats, holes.size))
  }

  steps
}
