// Works out the rows of one rule, given those of the rules after it.

import ./covers { Cover, PricedField, choose_covers }
import ./drafts { Draft }
import ./prefixes { Prefix }
import ./rows {
  Region, Row, block, combination_count, combinations, decide, is_covered, is_within,
  product_of_sizes, stand_in_for,
}
import ./tags { Tag, has_tags }
import ./values { ValueSet, in_prefixes, in_sets }

// A rule that has been checked, with the values that it accepts in each field and the tags that
// it needs.
pub data Goal { rule: Size, sets: List<ValueSet>, outcome: Int, tags: List<Size> = [] }

// The rule's rows are the blocking ones, and then each combination of the fields' prefixes, with
// the tags. Those aren't listed yet, since there may be too many. `prices` counts each field's
// blocking rows.
pub data Plan {
  blocking: List<Row>,
  choices: List<List<Prefix>>,
  tags: List<Size>,
  prices: List<Int>,
}

pub spec fn Goal.accepts(self, tags: [Tag], key: [u64]) -> Bool {
  in_sets(@sets, key) and has_tags(tags, @tags, key)
}

// The outcome of a key under this rule, if the rules after it would give `otherwise`.
pub spec fn Goal.decide(self, tags: [Tag], key: [u64], otherwise: Int?) -> Int? {
  if @accepts(tags, key) { @outcome } else { otherwise }
}

// The same, under the plan's rows.
pub spec fn Plan.decide(self, goal: Goal, tags: [Tag], key: [u64], otherwise: Int?) -> Int? {
  is_matched = is_covered(@choices, key) and has_tags(tags, @tags, key)
  decide(@blocking, tags, key, if is_matched { goal.outcome } else { otherwise })
}

pub spec fn Plan.row_count(self) -> Int { @blocking.size + product_of_sizes(@choices) }

// In front of the draft, the plan's rows act just as the rule does.
pub spec fn Plan.is_right(self, goal: Goal, draft: Draft, tags: [Tag]) -> Bool {
  every key: List<u64> {
    @decide(goal, tags, key, draft.outcome(tags, key))
      == goal.decide(tags, key, draft.outcome(tags, key))
  }
}

// Returns a goal that accepts the same keys, and tests a tag for each of its sets that has one.
// Such a field still tests the set's hull. That takes no rows, and keeps the rule out of the way
// of earlier rules' holes.
pub fn Goal.using(self, tags: [Tag]) -> Goal {
  claim result.rule == @rule and result.outcome == @outcome
  claim every key: List<u64> { result.accepts(tags, key) == @accepts(tags, key) }

  var goal = copy self
  for field, set in @sets {
    if tags.find_where(each => each.field == field and each.set == set) is some(tag) {
      goal.sets[field] = set.widened()
      goal.tags.push(tag)
    }
  }

  goal
}

// Returns the number of rows, or none if that's too many for an Int.
pub fn Plan.size(self) -> Int? {
  claim if result is some(size) { size == @row_count() } else { @row_count() > Int.max_value() }

  (try combination_count(@choices)).checked_add(@blocking.size)
}

pub fn Plan.rows(self, goal: Goal) -> List<Row> {
  claim result.size == @row_count()
  claim every tags: List<Tag>, key: List<u64>, otherwise: Int? {
    decide(result, tags, key, otherwise) == @decide(goal, tags, key, otherwise)
  }

  @blocking + combinations(@choices).map(prefixes => {
    Row { region: Region { prefixes, tags: @tags }, outcome: goal.outcome, rule: goal.rule }
  })
}

pub fn plain_plan(goal: Goal) -> Plan {
  claim result.blocking.is_empty() and result.tags == goal.tags
  claim every key: List<u64> { is_covered(result.choices, key) == in_sets(goal.sets, key) }

  Plan {
    blocking: [],
    choices: goal.sets.map(set => set.prefixes()),
    tags: goal.tags,
    prices: goal.sets.map(_ => 0),
  }
}

// Returns the shortest of three plans: the plain one, one that uses the tags, and one that also
// blocks. `draft` has the later rules' rows.
pub fn shortest_plan(goal: Goal, draft: Draft, tags: [Tag]) -> Plan {
  claim result.is_right(goal, draft, tags)
  claim result.row_count() <= plain_plan(goal).row_count()

  tagged = goal.using(tags)
  best = plain_plan(goal).or_shorter(plain_plan(tagged))
  limit = best.size() else Int.max_value()

  // A plan that blocks anything has at least two rows.
  if limit <= 2 { return best }

  best.or_shorter(blocking_plan(tagged, draft, tags, limit))
}

fn Plan.or_shorter(take self, take other: Plan) -> Plan {
  claim identical(result, old self) or identical(result, old other)
  claim result.row_count() <= (old self).row_count()

  other_size = other.size() else return self
  if @size() is some(size) and size <= other_size { self } else { other }
}

fn blocking_plan(goal: Goal, draft: Draft, tags: [Tag], limit: Int) -> Plan {
  claim result.is_right(goal, draft, tags)

  hull = Region {
    prefixes: goal.sets.map(set => set.hull() else panic("no set is empty")),
    tags: goal.tags,
  }

  later = draft.rows_near(hull)
  covers = choose_covers(List.filled_by(goal.sets.size, field => {
    price_holes(goal, field, hull, later, tags, limit)
  }))

  choices = covers.map(cover => cover.prefixes)
  holes = holes_in(choices, goal, hull, tags)

  // The holes take nothing from the rule, and the later rows that matter to them are all at hand.
  prove every key: List<u64> {
    if any_region_holds(holes, tags, key) {
      is_within(hull.prefixes, key) and not in_sets(goal.sets, key)
    }
  }

  blocking = block_all(holes, later, tags, goal.rule)
  Plan { blocking, choices, tags: goal.tags, prices: covers.map(cover => cover.price) }
}

// Returns regions that take in all the keys that the choices let through by mistake.
fn holes_in(choices: [List<Prefix>], goal: Goal, hull: Region, tags: [Tag]) -> List<Region> {
  proved require choices.size == goal.sets.size and hull.prefixes.size == goal.sets.size
  proved require every field, prefixes in choices {
    every value: u64 {
      if in_prefixes(prefixes, value) { hull.prefixes[field].has(value) }
    }
  }

  claim every key: List<u64> {
    any_region_holds(result, tags, key)
      == (hull.holds(tags, key) and any field in 0..choices.size {
        in_prefixes(choices[field], key[field]) and not goal.sets[field].has(key[field])
      })
  }

  var regions = List<Region>()
  for at, prefixes in choices {
    holes = goal.sets[at].holes_in(prefixes)
    regions.append(slices_of(hull, at, holes, tags))
  }

  regions
}

fn slices_of(hull: Region, field: Size, holes: [Prefix], tags: [Tag]) -> List<Region> {
  proved require field < hull.prefixes.size
  proved require every value: u64 {
    if in_prefixes(holes, value) { hull.prefixes[field].has(value) }
  }

  claim every key: List<u64> {
    any_region_holds(result, tags, key)
      == (hull.holds(tags, key) and in_prefixes(holes, key[field]))
  }

  holes.map(hole => hull.narrowed(field, hole))
}

fn block_all(regions: [Region], later: [Row], tags: [Tag], rule: Size) -> List<Row> {
  claim every key: List<u64> {
    stand_in_for(result, later, tags, key, any_region_holds(regions, tags, key))
  }

  var blocking = List<Row>()
  for region in regions {
    blocking.append(
      block(region, later, tags, rule, Int.max_value()) else panic("there's no limit")
    )
  }

  blocking
}

spec fn any_region_holds(regions: [Region], tags: [Tag], key: [u64]) -> Bool {
  any region in regions { region.holds(tags, key) }
}

// A hole that takes more than `limit` rows is priced at that, which is enough to rule it out.
fn price_holes(
  goal: Goal,
  field: Size,
  hull: Region,
  later: [Row],
  tags: [Tag],
  limit: Int,
) -> PricedField {
  claim result.set == goal.sets[field] and result.hull == hull.prefixes[field]

  set = goal.sets[field]
  holes = set.holes_in([hull.prefixes[field]])
  prices = Map.of(holes, hole => {
    (hole, block(hull.narrowed(field, hole), later, tags, goal.rule, limit)?.size else limit)
  })

  PricedField { set, hull: hull.prefixes[field], prices }
}
