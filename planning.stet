// Works out the plan for one rule, given the rows of the rules after it. It takes several steps, so
// that trimming can pay for each from what the last one found.

part proofs/planning

import ./counts { Count, capped, capped_sum }
import ./divisions { Division, divisions_of, is_division_of }
import ./drafts { Draft }
import ./later { Later }
import ./pieces { Layout, Piece, Sketch, Survey }
import ./plans { Goal, Plan, any_blocks, blocked_outcome, plain_plan }
import ./prefixes { Prefix }
import ./rows { Region, are_valid, combinations, is_covered, is_within }
import ./runs { runs_are_valid_if_rows_are }
import ./tags { Tag }
import ./values { in_sets }

// The goal with its tags, its best plan that blocks nothing, and the ways that it might do better.
// `undivided` is the whole hull as one piece, if that looks shorter. `compared` counts the later
// runs that were looked at.
pub data Outline {
  goal: Goal,
  unblocked: Plan,
  survey: Survey? = none,
  undivided: Sketch? = none,
  divisions: List<Division> = [],
  compared: Size = 0,
}

// A plan whose pieces are only sketched. If the hull is divided, `parts` says into how many for
// each field.
pub data Proposal { sketches: List<Sketch>, parts: List<Size> = [] }

pub fn Proposal.capped_size(self) -> Count {
  capped_sum(@sketches.map(sketch => capped(sketch.size())))
}

pub spec fn Outline.is_valid(self, tags: [Tag]) -> Bool {
  if @survey is some(survey) {
    survey.is_of(@goal.sets, tags)
      and identical(survey.hull.tags, @goal.tags)
      and (every key: List<u64> {
        if in_sets(@goal.sets, key) { is_within(survey.hull.prefixes, key) }
      })
      and (if @undivided is some(sketch) {
        sketch.layout.is_sound(@goal.sets, @goal.rule, survey.hull, survey.later, tags)
          and sketch.layout.covers(@goal.sets, survey.hull.prefixes)
      })
      and every division in @divisions {
        is_division_of(division, @goal.sets, survey.hull.prefixes)
      }
  }
}

// The layouts are sound, and between them match every key in the goal's sets.
spec fn are_layouts_for(layouts: [Layout], goal: Goal, survey: Survey, tags: [Tag]) -> Bool {
  layouts.size > 0
    and (every layout in layouts {
      layout.is_sound(goal.sets, goal.rule, survey.hull, survey.later, tags)
    })
    and every key: List<u64> {
      if in_sets(goal.sets, key) {
        any layout in layouts { is_covered(layout.choices, key) }
      }
    }
}

pub spec fn Outline.has_layouts(self, layouts: [Layout], tags: [Tag]) -> Bool {
  @survey is some(survey) and are_layouts_for(layouts, @goal, survey, tags)
}

// Returns the shortest of these plans: the plain one, one that uses the tags, one that also blocks,
// and some that divide the hull first. `draft` has the later rules' rows.
pub fn shortest_plan(goal: Goal, draft: Draft, tags: [Tag]) -> Plan {
  proved require goal.tags.is_empty() and are_valid(draft.listed(), goal.sets.size, tags)
  claim never panics except ["deep recursion"]
  claim terminates
  claim result.is_right(goal, draft, tags)
  claim result.takes_all_of(goal, tags)
  claim result.row_count() <= plain_plan(goal).row_count()
  claim every outer: List<Prefix> {
    if goal.is_inside(outer) { result.is_inside(outer) }
  }

  outline = Outline.of(goal, draft, tags).narrowed(tags).weighed(tags)
  plan = outline.finish(outline.proposal(tags), tags)

  // A piece only blocks keys that the rule doesn't accept, so the pieces can't get in each other's
  // way.
  prove every key: List<u64> {
    plan.decide(goal, tags, key, draft.outcome(tags, key))
      == goal.decide(tags, key, draft.outcome(tags, key))
  } by {
    if not identical(plan, outline.unblocked) and outline.survey is some(survey) {
      sketch_is_right(plan, outline.goal, survey, tags, key)
    }
  }

  plan
}

pub fn Outline.of(untagged: Goal, draft: Draft, tags: [Tag]) -> Outline {
  proved require untagged.tags.is_empty() and are_valid(draft.listed(), untagged.sets.size, tags)
  claim identical(result.goal, untagged.using(tags)) and result.is_valid(tags)
  claim result.unblocked.suits(untagged, draft, tags)
  claim result.unblocked.row_count() <= plain_plan(untagged).row_count()
  claim if result.survey is some(survey) {
    every key: List<u64> {
      if survey.hull.holds(tags, key) {
        survey.later.outcome(tags, key) == draft.outcome(tags, key)
      }
    }
  }

  claim if result.survey is some(survey) {
    every outer: List<Prefix> {
      if untagged.is_inside(outer) { survey.hull.is_inside(outer) }
    }
  }

  goal = untagged.using(tags)
  plain = plain_plan(goal)
  unblocked = if goal.tags.is_empty() { plain } else { plain_plan(untagged).or_shorter(plain) }

  // A plan that blocks anything has at least two rows.
  if unblocked.size() is some(size) and size <= 2 { return Outline { goal, unblocked } }

  prefixes = goal.sets.map(set => set.hull() else panic("no set is empty"))
  var survey = Survey.of(goal.sets, Region { prefixes, tags: goal.tags }, plain.pieces[0].layout)
  if not survey.is_promising() { return Outline { goal, unblocked } }

  near = draft.near(survey.hull)
  proof runs_are_valid_if_rows_are(near.runs, goal.sets.size, tags)
  survey.face(near, tags)
  Outline { goal, unblocked, survey, compared: near.runs.size }
}

// Rules out the holes that are plainly too dear.
pub fn Outline.narrowed(take self, tags: [Tag]) -> Outline {
  proved require @is_valid(tags)
  claim result.is_valid(tags)
  claim identical(result.goal, old @goal) and identical(result.unblocked, old @unblocked)
  claim if result.survey is some(survey) {
    old @survey is some(whole)
      and identical(survey.hull, whole.hull)
      and survey.later.agrees_with(whole.later, whole.hull, tags)
  }

  whole = @survey.take() else return self
  Outline { goal: @goal, unblocked: @unblocked, survey: whole.narrowed(@goal.sets, tags) }
}

// Sketches the whole hull as one piece, and finds the divisions that might do better.
pub fn Outline.weighed(take self, tags: [Tag]) -> Outline {
  proved require @is_valid(tags)
  claim result.is_valid(tags)
  claim identical(result, Outline {
    ..old self,
    undivided: result.undivided,
    divisions: result.divisions,
  })

  if @survey is some(survey) {
    @undivided = survey.sketch(@goal.sets, @goal.rule, tags, capped(@unblocked.size()))
    @divisions = divisions_of(@goal.sets, survey, @undivided, tags)
  }

  self
}

// Returns the proposal that looks shortest, if it looks shorter than the unblocked plan.
pub fn Outline.proposal(self, tags: [Tag]) -> Proposal? {
  proved require @is_valid(tags)
  claim if result is some(best) { @has_layouts(best.sketches.map(each => each.layout), tags) }

  survey = try @survey
  var best: Proposal? = none, limit = capped(@unblocked.size())
  if @undivided is some(sketch) { best = Proposal { sketches: [sketch] } }

  for division in @divisions {
    if best is some(proposal) { limit = proposal.capped_size() }
    best = divided(@goal, division, survey, tags, limit) else continue
  }

  best
}

// Counts the proposal's rows exactly, and returns it as a plan if it's still the shorter.
pub fn Outline.finish(self, best: Proposal?, tags: [Tag]) -> Plan {
  proved require @is_valid(tags)
  proved require if best is some(proposal) {
    @has_layouts(proposal.sketches.map(each => each.layout), tags)
  }

  claim result.row_count() <= @unblocked.row_count()
  claim identical(result, @unblocked)
    or (@has_layouts(result.pieces.map(each => each.layout), tags)
      and identical(result.tags, @goal.tags)
      and result.can_list(@goal, tags))

  limit = capped(@unblocked.size())
  proposal = best else return @unblocked
  pieces = proposal.sketches.map(sketch => sketch.counted(tags, limit))
  plan = Plan { pieces, tags: @goal.tags, parts: proposal.parts }
  if plan.size() is some(size) and size < limit { plan } else { @unblocked }
}

fn divided(goal: Goal, division: Division, whole: Survey, tags: [Tag], limit: Count) -> Proposal? {
  proved require whole.is_valid(goal.sets.size, tags)
    and is_division_of(division, goal.sets, whole.hull.prefixes)
  proved require every key: List<u64> {
    if in_sets(goal.sets, key) { is_within(whole.hull.prefixes, key) }
  }

  claim if result is some(proposal) {
    are_layouts_for(proposal.sketches.map(each => each.layout), goal, whole, tags)
  }

  hulls = combinations(division)
  prove every key: List<u64> {
    if in_sets(goal.sets, key) { is_covered(division, key) }
  }

  var sketches = List<Sketch>(), left = limit
  for at, prefixes in hulls {
    invariant sketches.size == at and every done, sketch in sketches {
      sketch.layout.is_sound(goal.sets, goal.rule, whole.hull, whole.later, tags)
        and sketch.layout.covers(goal.sets, hulls[done])
    }

    sketch = try whole.sketch_part(prefixes, goal.sets, goal.rule, tags, left)
    left = try Count.of(left - try sketch.size())
    sketches.push(sketch)
  }

  Proposal { sketches, parts: division.map(prefixes => prefixes.size) }
}
