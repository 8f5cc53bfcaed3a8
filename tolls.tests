import ./drafts { Draft }
import ./fixtures { set_between }
import ./planning { paid_plan }
import ./plans { Goal, plain_plan }
import ./samples/conditions { evenly_spaced }
import ./work { TooManySteps }

// Pays for a rule with a hundred holes, in front of later rules that each run through all of them.
// If it's `closed`, two rules in front of those hold all of its holes between them.
fn pay(later_count: Size, take work: Work, closed: Bool = false) {
  var draft = Draft.new()
  for n in 0..later_count {
    later = Goal {
      rule: 1,
      sets: [set_between(0, 65_535), set_between(u64(n), u64(n))],
      outcome: 0,
    }

    draft.put_in_front(plain_plan(later).rows(later, []))
  }

  if closed {
    for half in [set_between(0, 32_767), set_between(32_768, 65_535)] {
      closing = Goal { rule: 1, sets: [half, set_between(0, 65_535)], outcome: 2 }
      draft.put_in_front(plain_plan(closing).rows(closing, []))
    }
  }

  holes = evenly_spaced(100, 600, 0)
  goal = Goal {
    rule: 0,
    sets: [set_between(0, 65_535).without(holes), set_between(0, 65_535)],
    outcome: 1,
  }

  _ = paid_plan(goal, draft, [], edit work)
}

test "a rule's toll grows with the later rows that its holes are compared with" {
  expect pay(10, Work.new(60_000_000)) succeeds
  expect pay(10_000, Work.new(60_000_000)) fails TooManySteps { .. }
  expect pay(10_000, Work.unlimited()) succeeds
}

test "a hole isn't charged for repeating the rows behind one that holds all of it" {
  expect pay(10_000, Work.new(180_000_000)) fails TooManySteps { .. }
  expect pay(10_000, Work.new(180_000_000), closed: true) succeeds
}
