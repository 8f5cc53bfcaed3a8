// Works out the plan for one rule, given the rows of the rules after it. It takes three steps, so
// that trimming can pay for each from what the last one found.

import ./covers { Price }
import ./divisions { Division, divisions_of }
import ./drafts { Draft }
import ./pieces { Piece, Survey }
import ./plans { Goal, Plan, plain_plan }
import ./prefixes { Prefix }
import ./rows { Region, are_valid, combinations }
import ./tags { Tag }

// The goal with its tags, its best plan that blocks nothing, and the ways that it might do better.
// `compared` counts the later runs that were looked at.
pub data Outline {
  goal: Goal,
  unblocked: Plan,
  survey: Survey? = none,
  divisions: List<Division> = [],
  compared: Size = 0,
}

// Returns the shortest of these plans: the plain one, one that uses the tags, one that also blocks,
// and some that divide the hull first. `draft` has the later rules' rows.
pub fn shortest_plan(goal: Goal, draft: Draft, tags: [Tag]) -> Plan {
  proved require goal.tags.is_empty() and are_valid(draft.listed(), goal.sets.size, tags)
  claim never panics except ["deep recursion"]
  claim terminates
  claim result.is_right(goal, draft, tags)
  claim result.takes_all_of(goal, tags)
  claim result.row_count() <= plain_plan(goal).row_count()
  claim every outer: List<Prefix> {
    if goal.is_inside(outer) { result.is_inside(outer) }
  }

  outline = Outline.of(goal, draft, tags)
  outline.finish(outline.sketch(tags), tags)
}

pub fn Outline.of(untagged: Goal, draft: Draft, tags: [Tag]) -> Outline {
  goal = untagged.using(tags)
  plain = plain_plan(goal)
  unblocked = if goal.tags.is_empty() { plain } else { plain_plan(untagged).or_shorter(plain) }

  // A plan that blocks anything has at least two rows.
  if unblocked.size() is some(size) and size <= 2 { return Outline { goal, unblocked } }

  prefixes = goal.sets.map(set => set.hull() else panic("no set is empty"))
  var survey = Survey.of(goal.sets, Region { prefixes, tags: goal.tags }, plain.pieces[0])
  if not survey.is_promising() { return Outline { goal, unblocked } }

  near = draft.near(survey.hull)
  survey.face(near, tags)
  divisions = divisions_of(goal.sets, survey, tags)
  Outline { goal, unblocked, survey, divisions, compared: near.runs.size }
}

// Returns the plan that looks shortest, if that isn't the unblocked one. Its prices may be
// estimates, so its rows can't be listed.
pub fn Outline.sketch(self, tags: [Tag]) -> Plan? {
  survey = try @survey
  var best: Plan? = none, limit = limit_of(@unblocked)
  if survey.sketch(@goal.sets, @goal.rule, tags, limit) is some(piece) {
    best = Plan { pieces: [piece], tags: @goal.tags }
  }

  for division in @divisions {
    if best is some(plan) { limit = limit_of(plan) }
    best = divided_plan(@goal, division, survey, tags, limit) else continue
  }

  best
}

// Counts the sketch's rows exactly, and returns it if it's still the shorter.
pub fn Outline.finish(self, take sketch: Plan?, tags: [Tag]) -> Plan {
  limit = limit_of(@unblocked)
  var plan = sketch else return @unblocked
  plan.pieces = plan.pieces.map(piece => piece.counted(tags, limit))
  if plan.size() is some(size) and size < limit { plan } else { @unblocked }
}

// Another plan is only of use if it takes fewer rows than this.
pub fn limit_of(plan: Plan) -> Price { plan.size() else Int.max_value() }

fn divided_plan(goal: Goal, division: Division, whole: Survey, tags: [Tag], limit: Price) -> Plan? {
  var pieces = List<Piece>(), left = limit
  for prefixes in combinations(division) {
    piece = try whole.part(goal.sets, prefixes, tags).sketch(goal.sets, goal.rule, tags, left)
    left = try Price.of(left - try piece.size())
    pieces.push(piece)
  }

  Plan { pieces, tags: goal.tags, parts: division.map(prefixes => prefixes.size) }
}
