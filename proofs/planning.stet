part of planning

// Whichever piece blocks a key, it gets its later outcome.
proof fn holes_give_later_outcome(pieces: [Piece], later: Later, tags: [Tag], key: [u64]) {
  require every piece in pieces {
    if piece.layout.blocks(tags, key) {
      piece.layout.later_outcome(tags, key) == later.outcome(tags, key)
    }
  }

  decreases pieces.size
  claim if any_blocks(pieces, tags, key) {
    blocked_outcome(pieces, tags, key) == later.outcome(tags, key)
  }

  if pieces.size > 0 {
    holes_give_later_outcome(pieces[..pieces.size - 1], later, tags, key)
  }
}

proof fn plan_is_right(plan: Plan, goal: Goal, whole: Shortlist, tags: [Tag], key: List<u64>) {
  require are_layouts_for(plan.pieces.map(each => each.layout), goal, whole, tags)
  require identical(plan.tags, goal.tags) and identical(whole.outline.hull.tags, goal.tags)
  claim if any_blocks(plan.pieces, tags, key) {
    whole.outline.hull.holds(tags, key)
      and not goal.accepts(tags, key)
      and blocked_outcome(plan.pieces, tags, key) == whole.later.outcome(tags, key)
  } else {
    plan.matches(tags, key) == goal.accepts(tags, key)
  }

  holes_give_later_outcome(plan.pieces, whole.later, tags, key)
}

proof fn plan_is_inside(plan: Plan, goal: Goal, whole: Shortlist, tags: [Tag], outer: [Prefix]) {
  require are_layouts_for(plan.pieces.map(each => each.layout), goal, whole, tags)
  require whole.outline.hull.is_inside(outer)
  claim plan.is_inside(outer)
}
