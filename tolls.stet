// The rates at which trimming is charged for planning a rule.
//
// The planner doesn't count its own steps, so that `compile` doesn't pay for counting, and so that
// a limit can't change a plan. In place of that, each stage has a *toll*, which estimates the most
// that it could take from what the stage before it found. A toll is a function named `pay_to_…`,
// and stands right after the function that it pays for, so change the two together. Where there's
// no limit, the planner's tolls return at once.

import ./counts { Count }
import ./prefixes { Prefix }
import ./runs { Run }
import ./work { Work }

// What the planner holds for each range of the rule, at most.
pub const bytes_per_range = 6000

// Each prefix and hole is found a few times, and then weighed in each round of the search for
// covers. A round splits one field, which at least doubles the rule's combinations.
pub const steps_per_prefix = 500
pub const steps_per_prefix_per_round = 50
pub const most_rounds = 64

// What the planner does to a later run takes so many steps, and so many more for each field. A run
// is passed down, in the division of a list of holes, to each part of it that it reaches. Sifting
// is searching the rows before a run for one that hides it, which is most of repeating it too.
pub table Chore     | steps: Count | steps_per_field: Count {
  compare_with_rule | 20           | 1
  copy_out          | 100          | 5
  compare_with_hole | 5            | 1
  pass_down         | 50           | 3
  sift              | 200          | 12
  repeat_for_hole   | 200          | 12
}

// About how many times a long list of holes is divided on the way to one of them.
pub const depth_of_holes = 25

// A search of a bundle takes about as long as passing down this many runs.
const passes_per_search = 16

// Pays for doing the chore to `count` runs.
pub fn Chore.pay(self, count: Count, field_count: Size, edit work: Work) {
  claim if not work.is_limited { succeeds }

  work.spend(count, @steps + @steps_per_field * field_count)
}

// Counts the passes that take a run to each hole that it reaches. A bundle is searched at each.
pub fn passes_to_each(run: Run, field: Size, holes: [Prefix]) -> Count {
  proved require field < run.bounds().prefixes.size

  run.count_reached(field, holes) * if run.size() > 1 { passes_per_search } else { 1 }
}
