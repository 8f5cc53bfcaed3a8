// Works out the rows of one rule, given those of the rules after it.

import ./covers { Cover, PricedField, choose_covers }
import ./drafts { Draft }
import ./prefixes { Prefix }
import ./rows { Region, Row, block, combination_count, combinations }
import ./tags { Tag }
import ./values { ValueSet }

// A rule that has been checked, with the values that it accepts in each field and the tags that
// it needs.
pub data Goal { rule: Size, sets: List<ValueSet>, outcome: Int, tags: List<Size> = [] }

// The rule's rows are the blocking ones, and then each combination of the fields' prefixes. Those
// aren't listed yet, since there may be too many. `prices` counts each field's blocking rows.
pub data Plan { blocking: List<Row>, choices: List<List<Prefix>>, prices: List<Int> }

// Returns a goal that accepts the same keys, and tests a tag for each of its sets that has one.
// Such a field still tests the set's hull. That takes no rows, and keeps the rule out of the way
// of earlier rules' holes.
pub fn Goal.using(self, tags: [Tag]) -> Goal {
  var goal = copy self
  for field, set in @sets {
    if tags.find_where(each => each.field == field and each.set == set) is some(tag) {
      goal.sets[field] = set.widened()
      goal.tags.push(tag)
    }
  }

  goal
}

// Returns the number of rows, or none if that's too many for an Int.
pub fn Plan.size(self) -> Int? {
  (try combination_count(@choices)).checked_add(@blocking.size)
}

pub fn Plan.rows(self, goal: Goal) -> List<Row> {
  @blocking + combinations(@choices).map(prefixes => {
    Row { region: Region { prefixes, tags: goal.tags }, outcome: goal.outcome, rule: goal.rule }
  })
}

pub fn plain_plan(goal: Goal) -> Plan {
  Plan {
    blocking: [],
    choices: goal.sets.map(set => set.prefixes()),
    prices: goal.sets.map(_ => 0),
  }
}

// Returns a plan with blocking rows if one is shorter than the plain plan. `draft` has the later
// rules' rows.
pub fn shortest_plan(goal: Goal, draft: Draft, tags: [Tag]) -> Plan {
  plain = plain_plan(goal)
  limit = plain.size() else Int.max_value()

  // A plan that blocks anything has at least two rows.
  if limit <= 2 { return plain }

  plan = blocking_plan(goal, draft, tags, limit)
  if plan.size() is some(size) and size < limit { plan } else { plain }
}

fn blocking_plan(goal: Goal, draft: Draft, tags: [Tag], limit: Int) -> Plan {
  hull = Region {
    prefixes: goal.sets.map(set => set.hull() else panic("no set is empty")),
    tags: goal.tags,
  }

  later = draft.rows_near(hull)
  covers = choose_covers(List.filled_by(goal.sets.size, field => {
    price_holes(goal, field, hull, later, tags, limit)
  }))

  var blocking = List<Row>()
  for field, cover in covers {
    rejected = goal.sets[field].complement()
    for hole in cover.prefixes.flat_map(prefix => rejected.prefixes_in(prefix)) {
      rows = block(hull.narrowed(field, hole), later, tags, goal.rule, Int.max_value())
      blocking.append(rows else panic("there's no limit"))
    }
  }

  Plan {
    blocking,
    choices: covers.map(cover => cover.prefixes),
    prices: covers.map(cover => cover.price),
  }
}

// A hole that takes more than `limit` rows is priced at that, which is enough to rule it out.
fn price_holes(
  goal: Goal,
  field: Size,
  hull: Region,
  later: [Row],
  tags: [Tag],
  limit: Int,
) -> PricedField {
  set = goal.sets[field]
  holes = set.complement().prefixes_in(hull.prefixes[field])
  prices = Map.of(holes, hole => {
    (hole, block(hull.narrowed(field, hole), later, tags, goal.rule, limit)?.size else limit)
  })

  PricedField { set, hull: hull.prefixes[field], prices }
}
