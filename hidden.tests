import ./fixtures { set_between }

// Each rule has one range in each field.
fn report_on(rules: [List<(u64, u64)>]) -> List<Finding> {
  goals = List.filled_by(rules.size, at => {
    sets = rules[at].map(((low, high)) => set_between(low, high))
    Goal { rule: at, sets, outcome: 0 }
  })

  var work = Work.new(1 << 40)
  find_hidden(goals, rules[0].size, edit work)
}

test "a rule that has one key of its own isn't hidden" {
  expect report_on([[(0, 4)], [(6, 9)], [(0, 9)]])[2] == :reached_by([5])
}

test "rules hide another between them, and are listed in order" {
  expect report_on([[(5, 9)], [(20, 29)], [(0, 4)], [(0, 9)]])[3] == :hidden_by([0, 2])
}

test "a hidden rule is never listed, even if it would do by itself" {
  expect report_on([[(0, 4)], [(5, 9)], [(0, 9)], [(0, 9)]])[3] == :hidden_by([0, 1])
}

test "a rule that the search used is dropped if others make it spare" {
  // Rule 0 has the lowest key and cuts only one field. Rules 1 and 2 are needed anyway.
  rules: List<List<(u64, u64)>> = [
    [(0, 0), (0, 9)],
    [(0, 4), (0, 4)],
    [(0, 4), (5, 9)],
    [(5, 9), (0, 9)],
    [(0, 9), (0, 9)],
  ]

  expect report_on(rules)[4] == :hidden_by([1, 2, 3])
}
