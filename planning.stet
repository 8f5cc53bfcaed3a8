// Works out the plan for one rule, given the rows of the rules after it.
//
// A rule's *hull* is the smallest prefix in each field that holds all of its values, and a *hole*
// is a prefix in the hull that has none of them. The rule can expand around a hole, or *block* it
// by repeating the later rules' rows there. The hull is planned as one *piece*, and perhaps also
// divided into several. Each stage of a piece has its own type, and is made from the one before:
//
//   Outline    The piece's hull, and the holes that could be worth blocking.     surveys.stet
//   Survey     That, with the later rows that matter there (a `Later`).          surveys.stet
//   Shortlist  Just the holes that a sample of those rows hasn't ruled out.      surveys.stet
//   Sketch     The chosen prefixes and holes (a `Layout`), at estimated prices.  pieces.stet
//   Piece      The same layout, with each hole's rows counted exactly.           pieces.stet
//
// A `Proposal` has a sketch for each piece (divisions.stet), and only the shortest is counted, to
// make a `Plan` (plans.stet). No row is listed until then. A layout's `Blocker` finds the rows for
// its holes (holes.stet), first to count them and later to list them.
//
// Trimming pays for each stage on the way, as tolls.stet explains.

part proofs/planning

import ./counts { Count, capped }
import ./divisions { Proposal, are_layouts_for, best_proposal, divisions_of }
import ./drafts { Draft }
import ./later { Later }
import ./pieces { Piece }
import ./plans { Goal, Plan, any_blocks, blocked_outcome, plain_plan }
import ./prefixes { Prefix }
import ./rows { Region, are_valid }
import ./runs { runs_are_valid_if_rows_are }
import ./surveys { Outline, Shortlist }
import ./tags { Tag }
import ./tolls {
  Chore, pay_for_counting, pay_for_covers, pay_for_divisions, pay_for_outline, pay_for_piece,
}
import ./work { Work }

// Returns the shortest of these plans: the plain one, one that uses the tags, one that also blocks,
// and some that divide the hull first. `draft` has the later rules' rows.
pub fn paid_plan(goal: Goal, draft: Draft, tags: [Tag], edit work: Work) -> Plan {
  proved require goal.tags.is_empty() and are_valid(draft.listed(), goal.sets.size, tags)
  claim never panics except ["deep recursion"]
  claim terminates
  claim if not work.is_limited { succeeds }

  // A limit can stop the planner, but can't change the plan.
  claim if succeeds { identical(result, shortest_plan(goal, draft, tags)) }

  plan_in_stages(goal, draft, tags, edit work)
}

// The same plan, with no limit. Only proofs call this.
pub fn shortest_plan(goal: Goal, draft: Draft, tags: [Tag]) -> Plan {
  proved require goal.tags.is_empty() and are_valid(draft.listed(), goal.sets.size, tags)
  claim never panics except ["deep recursion"]
  claim terminates
  claim result.is_right(goal, draft, tags)
  claim result.takes_all_of(goal, tags)
  claim result.row_count() <= plain_plan(goal).row_count()
  claim every outer: List<Prefix> {
    if goal.is_inside(outer) { result.is_inside(outer) }
  }

  var work = Work.unlimited()
  plan_in_stages(goal, draft, tags, edit work) catch _ { panic("the work has no limit") }
}

fn plan_in_stages(untagged: Goal, draft: Draft, tags: [Tag], edit work: Work) -> Plan {
  proved require untagged.tags.is_empty() and are_valid(draft.listed(), untagged.sets.size, tags)

  prefix_counts = pay_for_outline(untagged.sets, tags, edit work)
  goal = untagged.using(tags)
  plain = plain_plan(goal)
  unblocked = if goal.tags.is_empty() { plain } else { plain_plan(untagged).or_shorter(plain) }
  limit = capped(unblocked.size())

  // A plan that blocks anything has at least two rows.
  if limit <= 2 { return unblocked }

  outline = Outline.of(goal.sets, hull_of(goal), plain.pieces[0].layout)
  if not outline.is_promising() { return unblocked }

  // Finding the later rows only goes through them a few times, and their memory has cost far more.
  // So it can be paid for afterward.
  near = draft.near(outline.hull)
  proof runs_are_valid_if_rows_are(near.runs, goal.sets.size, tags)
  work.spend(Chore.compare_with_rule.cost(draft.section_count() + near.runs.size, goal.sets.size))
  whole = Shortlist.of(outline, near, goal.sets, tags, edit work)

  pay_for_covers(whole.outline, prefix_counts, edit work)
  pay_for_piece(whole, limit, tags, edit work)
  undivided = whole.sketch(goal.sets, goal.rule, tags, limit)
  divisions = divisions_of(goal.sets, whole, undivided, tags)

  pay_for_divisions(divisions, whole, goal.sets, prefix_counts, limit, tags, edit work)
  proposal = best_proposal(goal, whole, undivided, divisions, tags, limit) else return unblocked

  pay_for_counting(proposal.sketches, limit, tags, edit work)
  counted(proposal, goal, tags, limit) else unblocked
}

fn hull_of(goal: Goal) -> Region {
  prefixes = goal.sets.map(set => set.hull() else panic("no set is empty"))
  Region { prefixes, tags: goal.tags }
}

// Counts the proposal's rows exactly, and returns it as a plan if it's still under the limit.
fn counted(proposal: Proposal, goal: Goal, tags: [Tag], limit: Count) -> Plan? {
  proved require every sketch in proposal.sketches { sketch.layout.can_count(goal.sets.size, tags) }

  pieces = proposal.sketches.map(sketch => sketch.counted(tags, limit))
  plan = Plan { pieces, tags: goal.tags, parts: proposal.parts }
  if capped(plan.size()) < limit { plan } else { none }
}
