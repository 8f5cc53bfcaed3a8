// Compiles rules to a table of just the entries that matter, and reports the hidden rules.

part of rangemask

// README.md gives the time and memory that this allows.
pub const default_max_steps = 150_000_000_000

// About what a row takes in memory, with its copies.
const bytes_per_row = 300
const bytes_per_row_field = 60

pub type Finding = hidden.Finding
pub type TooManySteps = work.TooManySteps

pub type Trimmed {
  pub readonly table: Table,

  // There's a finding for each rule, in the rules' order.
  pub readonly report: List<Finding>,
}

// Compiles rules as `compile` does, but leaves out every entry that could be deleted without
// changing a key's outcome, and reports which rules are the first match for no key.
//
// `max_entries` judges the trimmed table. `max_steps` limits the time and memory that trimming
// adds, and the call fails as soon as it would be passed.
pub fn compile_trimmed(
  widths: [Width],
  rules: [Rule],
  spare_bits: Size = 0,
  max_entries: Size = no_limit,
  max_steps: Size = default_max_steps,
) -> Trimmed fails RuleError | TooManyEntries | TooManySteps {
  goals = goals_for(rules, widths)
  var budget = Work.new(max_steps)
  report = find_hidden(goals, widths.size, edit budget)
  (rows, tags) = trimmed_rows(goals, report, widths.size, spare_bits, edit budget)
  if rows.size > max_entries { fail TooManyEntries { max_entries } }

  encoder = entries.encoder_for(widths, tags)
  shares = shares_of(rows, goals)
  Trimmed { table: Table { entries: entries.entries_for(rows, encoder), encoder, shares }, report }
}

// The table is made as if the hidden rules weren't there. But tags and blocking are chosen
// greedily, so even once it's trimmed, that can be longer than the table that `compile` makes. Then
// that one is trimmed instead.
fn trimmed_rows(
  goals: [Goal],
  report: [Finding],
  field_count: Size,
  spare_bits: Size,
  edit budget: Work,
) -> (List<Row>, List<Tag>) {
  live = List.filled_by(goals.size, at => {
    if report[at].is_hidden() { emptied(goals[at]) } else { goals[at] }
  })

  tags = choose_tags_within(live, spare_bits, edit budget)
  built = live_rows(live, report, tags, no_limit, edit budget) else budget.give_up()
  rows = needed_rows(built, tags, field_count, edit budget)

  // `compile` chooses these tags too, whatever its limit, so they aren't work that trimming adds.
  usual_tags = choose_tags(goals, spare_bits)
  if rows.size > 0
      and live_rows(goals, report, usual_tags, rows.size - 1, edit budget) is some(usual) {
    return without_unused_tags(needed_rows(usual, usual_tags, field_count, edit budget), usual_tags)
  }

  without_unused_tags(rows, tags)
}

// Returns a goal that holds the rule's place, but takes no rows and wants no tags.
fn emptied(goal: Goal) -> Goal { Goal { ..goal, sets: goal.sets.map(_ => ValueSet.of([])) } }

// Makes the rows that `build` would, and returns those of the rules that aren't hidden. The result
// is none if `build` would make more than `limit` rows in all.
fn live_rows(
  goals: [Goal],
  report: [Finding],
  tags: [Tag],
  limit: Size,
  edit budget: Work,
) -> List<Row>? {
  var draft = Draft.new()
  for goal in reverse goals {
    pay_for_plan(goal, draft, tags, edit budget)
    plan = shortest_plan(goal, draft, tags)
    size = plan.size() else Int.max_value()
    if size > limit - draft.size { return none }
    budget.keep(size, bytes_per_row + bytes_per_row_field * goal.sets.size)
    draft.put_in_front(plan.rows(goal, tags))
  }

  draft.rows().filter(row => not report[row.rule].is_hidden())
}

fn shares_of(rows: [Row], goals: [Goal]) -> List<Share> {
  var shares = goals.map(goal => {
    Share { entries: 0, blocking_entries: 0, plain_entries: plain_size(goal) }
  })

  for row in rows {
    shares[row.rule].entries += 1
    if row.is_blocking { shares[row.rule].blocking_entries += 1 }
  }

  shares
}
