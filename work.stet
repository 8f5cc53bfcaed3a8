// Counts the work of trimming against the caller's limit. The costs are weighed so that a step
// takes up to about a nanosecond. Memory is paid for in steps too, so that one limit bounds both.
//
// Code can spend steps, but can't ask how many are left. So the limit can stop it, but can't change
// its answer.

// A number of steps, or of bytes. Counts saturate, since one that large is past any limit.
pub type Amount = Int where it >= 0

const steps_per_byte = 75

pub data TooManySteps { max_steps: Size }

TooManySteps is Shown {
  fn text(self) -> Text {
    "trimming would take more steps than max_steps, which is {@max_steps}"
  }
}

// `left` is none if there's no limit.
pub type Work { max_steps: Size, left: Amount? }

pub fn Work.new(max_steps: Size) -> Work { Work { max_steps, left: max_steps } }

pub fn Work.unlimited() -> Work { Work { max_steps: 0, left: none } }

pub fn Work.is_limited(self) -> Bool { @left is not none }

// Fails, for work that no limit would allow.
pub fn Work.give_up(self) -> never { fail TooManySteps { max_steps: @max_steps } }

// Pays for doing something `count` times.
pub fn Work.spend(edit self, count: Amount, steps_each: Amount = 1) {
  left = @left else return
  steps = count.saturating_mul(steps_each)
  if steps > left { @give_up() }
  @left = left - steps
}

// Pays for the memory of `count` things.
pub fn Work.keep(edit self, count: Amount, bytes_each: Amount) {
  @spend(count.saturating_mul(bytes_each), steps_per_byte)
}

// Checks that there's room for memory that will soon be freed, and so needn't be paid for.
pub fn Work.borrow(self, count: Amount, bytes_each: Amount = 1) {
  var trial = copy self
  trial.keep(count, bytes_each)
}
