// Works out the plan for one rule, given the rows of the rules after it. It takes several steps, so
// that trimming can pay for each from what the last one found.

part proofs/planning

import ./counts { Count, capped }
import ./divisions { Division, divisions_of, is_division_of }
import ./drafts { Draft }
import ./later { Later }
import ./pieces { Piece, Survey }
import ./plans { Goal, Plan, any_blocks, blocked_outcome, plain_plan }
import ./prefixes { Prefix }
import ./rows { Region, are_valid, combinations, is_covered, is_within }
import ./runs { runs_are_valid_if_rows_are }
import ./tags { Tag }
import ./values { in_sets }

// The goal with its tags, its best plan that blocks nothing, and the ways that it might do better.
// `undivided` is the whole hull as one piece, if that looks shorter. `compared` counts the later
// runs that were looked at.
pub data Outline {
  goal: Goal,
  unblocked: Plan,
  survey: Survey? = none,
  undivided: Piece? = none,
  divisions: List<Division> = [],
  compared: Size = 0,
}

pub spec fn Outline.is_valid(self, tags: [Tag]) -> Bool {
  if @survey is some(survey) {
    survey.is_of(@goal.sets, tags)
      and identical(survey.hull.tags, @goal.tags)
      and (every key: List<u64> {
        if in_sets(@goal.sets, key) { is_within(survey.hull.prefixes, key) }
      })
      and (if @undivided is some(piece) {
        piece.is_sound(@goal.sets, @goal.rule, survey.hull, survey.later, tags)
          and piece.covers(@goal.sets, survey.hull.prefixes)
      })
      and every division in @divisions {
        is_division_of(division, @goal.sets, survey.hull.prefixes)
      }
  }
}

// The plan's pieces are sound, and between them match every key in the goal's sets.
spec fn is_sketch_for(plan: Plan, goal: Goal, survey: Survey, tags: [Tag]) -> Bool {
  identical(plan.tags, goal.tags)
    and plan.pieces.size > 0
    and (every piece in plan.pieces {
      piece.is_sound(goal.sets, goal.rule, survey.hull, survey.later, tags)
    })
    and every key: List<u64> {
      if in_sets(goal.sets, key) {
        any piece in plan.pieces { is_covered(piece.choices, key) }
      }
    }
}

pub spec fn Outline.has_sketch(self, sketch: Plan?, tags: [Tag]) -> Bool {
  if sketch is some(plan) {
    @survey is some(survey) and is_sketch_for(plan, @goal, survey, tags)
  }
}

// Returns the shortest of these plans: the plain one, one that uses the tags, one that also blocks,
// and some that divide the hull first. `draft` has the later rules' rows.
pub fn shortest_plan(goal: Goal, draft: Draft, tags: [Tag]) -> Plan {
  proved require goal.tags.is_empty() and are_valid(draft.listed(), goal.sets.size, tags)
  claim never panics except ["deep recursion"]
  claim terminates
  claim result.is_right(goal, draft, tags)
  claim result.takes_all_of(goal, tags)
  claim result.row_count() <= plain_plan(goal).row_count()
  claim every outer: List<Prefix> {
    if goal.is_inside(outer) { result.is_inside(outer) }
  }

  outline = Outline.of(goal, draft, tags).narrowed(tags).weighed(tags)
  plan = outline.finish(outline.sketch(tags), tags)

  // A piece only blocks keys that the rule doesn't accept, so the pieces can't get in each other's
  // way.
  prove every key: List<u64> {
    plan.decide(goal, tags, key, draft.outcome(tags, key))
      == goal.decide(tags, key, draft.outcome(tags, key))
  } by {
    if not identical(plan, outline.unblocked) and outline.survey is some(survey) {
      sketch_is_right(plan, outline.goal, survey, tags, key)
    }
  }

  plan
}

pub fn Outline.of(untagged: Goal, draft: Draft, tags: [Tag]) -> Outline {
  proved require untagged.tags.is_empty() and are_valid(draft.listed(), untagged.sets.size, tags)
  claim identical(result.goal, untagged.using(tags)) and result.is_valid(tags)
  claim result.unblocked.suits(untagged, draft, tags)
  claim result.unblocked.row_count() <= plain_plan(untagged).row_count()
  claim if result.survey is some(survey) {
    every key: List<u64> {
      if survey.hull.holds(tags, key) {
        survey.later.outcome(tags, key) == draft.outcome(tags, key)
      }
    }
  }

  claim if result.survey is some(survey) {
    every outer: List<Prefix> {
      if untagged.is_inside(outer) { survey.hull.is_inside(outer) }
    }
  }

  goal = untagged.using(tags)
  plain = plain_plan(goal)
  unblocked = if goal.tags.is_empty() { plain } else { plain_plan(untagged).or_shorter(plain) }

  // A plan that blocks anything has at least two rows.
  if unblocked.size() is some(size) and size <= 2 { return Outline { goal, unblocked } }

  prefixes = goal.sets.map(set => set.hull() else panic("no set is empty"))
  var survey = Survey.of(goal.sets, Region { prefixes, tags: goal.tags }, plain.pieces[0])
  if not survey.is_promising() { return Outline { goal, unblocked } }

  near = draft.near(survey.hull)
  proof runs_are_valid_if_rows_are(near.runs, goal.sets.size, tags)
  survey.face(near, tags)
  Outline { goal, unblocked, survey, compared: near.runs.size }
}

// Rules out the holes that are plainly too dear.
pub fn Outline.narrowed(take self, tags: [Tag]) -> Outline {
  proved require @is_valid(tags)
  claim result.is_valid(tags)
  claim identical(result.goal, old @goal) and identical(result.unblocked, old @unblocked)
  claim if result.survey is some(survey) {
    old @survey is some(whole)
      and identical(survey.hull, whole.hull)
      and survey.later.agrees_with(whole.later, whole.hull, tags)
  }

  whole = @survey.take() else return self
  Outline { goal: @goal, unblocked: @unblocked, survey: whole.narrowed(@goal.sets, tags) }
}

// Sketches the whole hull as one piece, and finds the divisions that might do better.
pub fn Outline.weighed(take self, tags: [Tag]) -> Outline {
  proved require @is_valid(tags)
  claim result.is_valid(tags)
  claim identical(result, Outline {
    ..old self,
    undivided: result.undivided,
    divisions: result.divisions,
  })

  if @survey is some(survey) {
    @undivided = survey.sketch(@goal.sets, @goal.rule, tags, capped(@unblocked.size()))
    @divisions = divisions_of(@goal.sets, survey, @undivided, tags)
  }

  self
}

// Returns the plan that looks shortest, if that isn't the unblocked one. Its prices may be
// estimates, so its rows can't be listed.
pub fn Outline.sketch(self, tags: [Tag]) -> Plan? {
  proved require @is_valid(tags)
  claim @has_sketch(result, tags)

  survey = try @survey
  var best: Plan? = none, limit = capped(@unblocked.size())
  if @undivided is some(piece) { best = Plan { pieces: [piece], tags: @goal.tags } }

  for division in @divisions {
    if best is some(plan) { limit = capped(plan.size()) }
    best = divided_plan(@goal, division, survey, tags, limit) else continue
  }

  best
}

// Counts the sketch's rows exactly, and returns it if it's still the shorter.
pub fn Outline.finish(self, take sketch: Plan?, tags: [Tag]) -> Plan {
  proved require @is_valid(tags) and @has_sketch(sketch, tags)
  claim result.row_count() <= @unblocked.row_count()
  claim identical(result, @unblocked)
    or (@has_sketch(result, tags) and result.can_list(@goal, tags))

  limit = capped(@unblocked.size())
  var plan = sketch else return @unblocked
  plan.pieces = plan.pieces.map(piece => piece.counted(tags, limit))
  if plan.size() is some(size) and size < limit { plan } else { @unblocked }
}

fn divided_plan(goal: Goal, division: Division, whole: Survey, tags: [Tag], limit: Count) -> Plan? {
  proved require whole.is_valid(goal.sets.size, tags)
    and is_division_of(division, goal.sets, whole.hull.prefixes)
  proved require every key: List<u64> {
    if in_sets(goal.sets, key) { is_within(whole.hull.prefixes, key) }
  }

  claim if result is some(plan) { is_sketch_for(plan, goal, whole, tags) }

  hulls = combinations(division)
  prove every key: List<u64> {
    if in_sets(goal.sets, key) { is_covered(division, key) }
  }

  var pieces = List<Piece>(), left = limit
  for at, prefixes in hulls {
    invariant pieces.size == at and every done, piece in pieces {
      piece.is_sound(goal.sets, goal.rule, whole.hull, whole.later, tags)
        and piece.covers(goal.sets, hulls[done])
    }

    piece = try whole.sketch_part(prefixes, goal.sets, goal.rule, tags, left)
    left = try Count.of(left - try piece.size())
    pieces.push(piece)
  }

  Plan { pieces, tags: goal.tags, parts: division.map(prefixes => prefixes.size) }
}
