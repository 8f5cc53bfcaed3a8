// Counts the work of trimming against the caller's limit. The costs are weighed so that a step
// takes up to about a nanosecond. Memory is paid for in steps too, so that one limit bounds both.
//
// Code can spend steps, but can't ask how many are left. So the limit can stop it, but can't change
// its answer.

import ./counts { Count }

// At this rate, the default limit of 150 billion steps allows 2 GB.
const steps_per_byte = 75

pub data TooManySteps { max_steps: Size }

TooManySteps is Shown {
  fn text(self) -> Text {
    "trimming would take more steps than max_steps, which is {@max_steps}"
  }
}

pub type Work { pub readonly is_limited: Bool, max_steps: Size, left: Count }

pub spec fn Work.steps_left(self) -> Int { @left }

pub fn Work.new(max_steps: Size) -> Work { Work { is_limited: true, max_steps, left: max_steps } }

pub fn Work.unlimited() -> Work { Work { is_limited: false, max_steps: 0, left: 0 } }

// Fails, for work that no limit would allow.
pub fn Work.give_up(self) -> never { fail TooManySteps { max_steps: @max_steps } }

// Pays for doing something `count` times.
pub fn Work.spend(edit self, count: Count, steps_each: Count = 1) {
  if not @is_limited { return }

  steps = count.saturating_mul(steps_each)
  if steps > @left { @give_up() }
  @left -= steps
}

// Pays for the memory of `count` things.
pub fn Work.keep(edit self, count: Count, bytes_each: Count) {
  @spend(count.saturating_mul(bytes_each), steps_per_byte)
}

// Checks that there's room for memory that will soon be freed, and so needn't be paid for.
pub fn Work.borrow(self, count: Count, bytes_each: Count) {
  var trial = copy self
  trial.keep(count, bytes_each)
}
