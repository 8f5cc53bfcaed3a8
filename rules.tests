import ./rangemask { any_of, anything, between, exactly }

fn accepted(condition: Condition, width: Width) -> List<(u64, u64)> {
  sets = value_sets(Rule { conditions: [condition], outcome: 0 }, 7, [width])
  sets[0].ranges.map(range => (range.low, range.high))
}

expect accepted(anything(), 4) == [(0, 15)]
expect accepted(anything(), 64) == [(0, u64.max_value())]
expect accepted(exactly(1), 1) == [(1, 1)]
expect accepted(between(2, 12).except(5, 6).except(12, 15), 4) == [(2, 4), (7, 11)]
expect accepted(any_of([]), 4).is_empty()
expect accepted(exactly(3).except(0, 15), 4).is_empty()

test "a range that runs backward or past its field is refused, even as an exclusion" {
  expect accepted(each(between(5, 4), anything().except(5, 4)), 4) fails :reversed_range(7, 0, _)
  expect accepted(each(between(5, 16), anything().except(5, 16)), 4) fails :range_too_wide(
    7,
    0,
    _,
    4,
  )
}

fn refusal(take conditions: List<Condition>) -> Text {
  _ = value_sets(Rule { conditions, outcome: 0 }, 7, [8, 4]) catch e { return "{e}" }
  "accepted"
}

expect refusal([anything()]) == "rule 7 has 1 condition for 2 fields"
expect refusal([anything(), anything(), anything()]) == "rule 7 has 3 conditions for 2 fields"
expect refusal([exactly(16), exactly(16)]) == "rule 7, field 1: 16 doesn't fit in 4 bits"
expect refusal([between(9, 1), anything()]) == "rule 7, field 0: the range 9 to 1 runs backward"
