// Works out the plan for one rule, given the rows of the rules after it.
//
// A rule's *hull* is the smallest prefix in each field that holds all of its values, and a *hole*
// is a prefix in the hull that has none of them. The rule can expand around a hole, or *block* it
// by repeating the later rules' rows there. The hull is planned as one *piece*, and perhaps also
// divided into several. Each stage of a piece has its own type, and is made from the one before:
//
//   Outline    The piece's hull, and the holes that could be worth blocking.     surveys.stet
//   Survey     That, with the later rows that matter there (a `Later`).          surveys.stet
//   Shortlist  Just the holes that a sample of those rows hasn't ruled out.      surveys.stet
//   Sketch     The chosen prefixes and holes (a `Layout`), at estimated prices.  pieces.stet
//   Piece      The same layout, with each hole's rows counted exactly.           pieces.stet
//
// A `Proposal` has a sketch for each piece (divisions.stet), and only the shortest is counted, to
// make a `Plan` (plans.stet). No row is listed until then. A layout's `Blocker` finds the rows for
// its holes (holes.stet), first to count them and later to list them.
//
// Trimming pays for each stage on the way, as tolls.stet explains.

part proofs/planning

import ./counts { capped }
import ./covers { pay_to_choose_covers }
import ./divisions { are_layouts_for, best_proposal, divisions_of, pay_to_propose }
import ./drafts { Draft }
import ./later { Later }
import ./pieces { Piece }
import ./plans { Goal, Plan, any_blocks, blocked_outcome, plain_plan }
import ./prefixes { Prefix }
import ./rows { Region, are_valid }
import ./runs { runs_are_valid_if_rows_are }
import ./surveys { Outline, Shortlist, pay_to_outline }
import ./tags { Tag }
import ./tolls { Chore }
import ./work { Work }

// Returns the shortest of these plans: the plain one, one that uses the tags, one that also blocks,
// and some that divide the hull first. `draft` has the later rules' rows.
pub fn paid_plan(goal: Goal, draft: Draft, tags: [Tag], edit work: Work) -> Plan {
  proved require goal.tags.is_empty() and are_valid(draft.listed(), goal.sets.size, tags)
  claim never panics except ["deep recursion"]
  claim terminates
  claim if not work.is_limited { succeeds and shortest_plan(goal, draft, tags) returns _ }
  claim if succeeds { result.suits(goal, draft, tags) }
  claim if succeeds { result.row_count() <= plain_plan(goal).row_count() }

  // A limit can stop the planner, but can't change the plan.
  claim if succeeds and shortest_plan(goal, draft, tags) returns unlimited {
    identical(result, unlimited)
  }

  // Both run the same stages. Calling `shortest_plan` shows the prover that it returns.
  if not work.is_limited { return shortest_plan(goal, draft, tags) }
  plan_in_stages(goal, draft, tags, edit work)
}

// The same plan, with no limit. Claims can name this one, since it edits nothing.
pub fn shortest_plan(goal: Goal, draft: Draft, tags: [Tag]) -> Plan {
  proved require goal.tags.is_empty() and are_valid(draft.listed(), goal.sets.size, tags)
  claim never panics except ["deep recursion"]
  claim terminates
  claim result.is_right(goal, draft, tags)
  claim result.takes_all_of(goal, tags)
  claim result.row_count() <= plain_plan(goal).row_count()
  claim every outer: List<Prefix> {
    if goal.is_inside(outer) { result.is_inside(outer) }
  }

  var work = Work.unlimited()
  plan_in_stages(goal, draft, tags, edit work) catch _ { panic("the work has no limit") }
}

// Other plans are only of use if they take fewer rows than the best one that blocks nothing.
fn plan_in_stages(untagged: Goal, draft: Draft, tags: [Tag], edit work: Work) -> Plan {
  proved require untagged.tags.is_empty() and are_valid(draft.listed(), untagged.sets.size, tags)
  claim if not work.is_limited { succeeds }
  claim if succeeds { result.suits(untagged, draft, tags) }
  claim if succeeds { result.row_count() <= plain_plan(untagged).row_count() }

  prefix_counts = pay_to_outline(untagged.sets, tags, edit work)
  goal = untagged.using(tags)
  plain = plain_plan(goal)
  unblocked = if goal.tags.is_empty() { plain } else { plain_plan(untagged).or_shorter(plain) }
  limit = capped(unblocked.size())
  prove unblocked.suits(untagged, draft, tags)
  prove unblocked.row_count() <= plain_plan(untagged).row_count()

  // A plan that blocks anything has at least two rows.
  if limit <= 2 { return unblocked }

  outline = Outline.of(goal.sets, hull_of(goal), plain.pieces[0].layout)
  if not outline.is_promising() { return unblocked }

  // Finding the later rows only goes through them a few times, and their memory has cost far more.
  // So it can be paid for afterward.
  near = draft.near(outline.hull)
  proof runs_are_valid_if_rows_are(near.runs, goal.sets.size, tags)
  Chore.compare_with_rule.pay(draft.section_count() + near.runs.size, goal.sets.size, edit work)
  whole = Shortlist.of(outline, near, goal.sets, tags, edit work)

  pay_to_choose_covers(prefix_counts, whole.outline.plain.choices, edit work)
  whole.pay_to_sketch(tags, limit, edit work)
  undivided = whole.sketch(goal.sets, goal.rule, tags, limit)
  divisions = divisions_of(goal.sets, whole, undivided, tags)

  pay_to_propose(goal, whole, divisions, prefix_counts, tags, limit, edit work)
  proposal = best_proposal(goal, whole, undivided, divisions, tags, limit) else return unblocked

  proposal.pay_to_count(tags, limit, edit work)
  plan = proposal.counted(goal, tags, limit) else return unblocked

  // A piece only blocks keys that the rule doesn't accept, so the pieces can't get in each other's
  // way.
  prove every key: List<u64> {
    plan.decide(untagged, tags, key, draft.outcome(tags, key))
        == untagged.decide(tags, key, draft.outcome(tags, key))
      and if untagged.accepts(tags, key) { plan.matches(tags, key) }
  } by {
    plan_is_right(plan, goal, whole, tags, key)
  }

  prove every outer: List<Prefix> {
    if untagged.is_inside(outer) { plan.is_inside(outer) }
  } by {
    prove whole.outline.hull.is_inside(outer)
    plan_is_inside(plan, goal, whole, tags, outer)
  }

  plan
}

fn hull_of(goal: Goal) -> Region {
  prefixes = goal.sets.map(set => set.hull() else panic("no set is empty"))
  Region { prefixes, tags: goal.tags }
}
