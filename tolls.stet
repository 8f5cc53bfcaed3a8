// Charges trimming for planning a rule, before it's planned. The planner doesn't count its own
// steps, so that `compile` doesn't pay for counting. These are estimates of the most it could take.

import ./covers { total_of }
import ./drafts { Draft }
import ./plans { Goal, plain_plan }
import ./prefixes { Prefix }
import ./prices { few_holes }
import ./rows { Region, Row }
import ./tags { Tag }
import ./work { Amount, Work }

// What the planner holds for each range of the rule, at most.
const bytes_per_range = 6000

// Each prefix and hole is found a few times, and then weighed in each round of the search for
// covers. There's about a round for each field that has holes.
const steps_per_piece = 500
const steps_per_piece_per_round = 50

// Cutting a later row down to a hole, and checking whether the rows before it hide it.
const steps_per_field_repeated = 20

pub fn pay_for_plan(goal: Goal, draft: Draft, tags: [Tag], edit work: Work) {
  if not work.is_limited() { return }

  field_count = goal.sets.size
  work.spend(tags.size + steps_per_piece, field_count + 1)
  work.borrow(total_of(goal.sets.map(set => set.ranges.size)), bytes_per_range)
  for set in goal.sets { work.spend(set.prefixes().size, steps_per_piece) }

  // Nothing is blocked in a rule that's this short.
  tagged = goal.using(tags)
  plain_size = plain_plan(tagged).size() else Int.max_value()
  if plain_size <= 2 { return }

  hull = Region { prefixes: tagged.sets.map(set => set.hull() else panic("no set is empty")) }
  holes = List.filled_by(field_count, field => tagged.sets[field].holes_in(hull.prefixes[field]))
  rounds = holes.count(each => not each.is_empty())
  for field, set in tagged.sets {
    pieces = holes[field].size + set.prefixes().size
    work.spend(pieces, steps_per_piece + steps_per_piece_per_round * rounds)
  }

  work.spend(draft.steps_near(hull, row => steps_against(row, holes, plain_size)), field_count)
}

// The steps for each field that it takes to compare one later row with the holes.
fn steps_against(row: Row, holes: [List<Prefix>], plain_size: Amount) -> Amount {
  var steps: Amount = steps_per_field_repeated
  for field, prefixes in holes {
    own = row.region.prefixes[field]
    rest = prefixes[prefixes.partition_point(hole => hole.high < own.low)..]
    reached = rest.partition_point(hole => hole.low <= own.high)

    // In a long list, rows are only repeated for the holes that are chosen, which are fewer than
    // the plain expansion's rows.
    repeats = min(reached, max(few_holes, plain_size))
    steps = steps
      .saturating_add(min(prefixes.size, few_holes) + reached / holes.size)
      .saturating_add(repeats * steps_per_field_repeated)
  }

  steps
}
