import ./fixtures { set_between }
import ./plans { Goal, plain_plan }
import ./rows { Row }
import ./runs { runs_of }
import ./samples/conditions { single_values }
import ./samples/groups { even_addresses }

fn sets_for(first: u64) -> List<ValueSet> {
  [even_addresses(8, first), even_addresses(8, first + 7), single_values([22, 80, 443])].map(
    ranges => ValueSet.of(ranges)
  )
}

fn rows_for(take sets: List<ValueSet>) -> List<Row> {
  goal = Goal { rule: 1, sets, outcome: 1 }
  plain_plan(goal).rows(goal, [])
}

// Counts each field's hopeful holes, in front of 20 rules between other groups and then `last`.
fn hopeful_counts(last: [Row]) -> List<Int> {
  sets = sets_for(1)
  hull = Region { prefixes: sets.map(set => set.hull() else panic("no set is empty")) }
  outline = Outline.of(sets, hull, Layout { choices: sets.map(set => set.prefixes()) })
  expect outline.promising.map(each => each.size) == [159, 159, 21]

  rules = List.filled_by(20, n => rows_for(sets_for(4099 * u64(n + 1))))
  later = Later { runs: rules.flat_map(rows => runs_of(rows)) + runs_of(last) }
  var work = Work.unlimited()
  Shortlist.of(outline, later, sets, [], edit work).hopeful.map(each => each.size)
}

test "a sample rules out the holes that later groups fill, and keeps those that they don't" {
  expect hopeful_counts([]) == [0, 0, 21]
}

test "a sample keeps the holes that a far later rule makes cheap" {
  all = set_between(0, (1 << 23) - 1)
  ports = set_between(0, 511)
  others = all.without(even_addresses(8, 1))
  expect hopeful_counts(rows_for([others, all, ports]))[0] > few_holes
}
