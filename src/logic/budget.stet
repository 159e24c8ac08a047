// Reasoning by cases can take longer than anyone would wait, so it has limits. They count work and
// not time, so that the same request to the same cabinet always ends in the same way.

pub const max_work = 300_000_000
pub const max_steps = 2_000

pub type TooHard = too_much_work | too_many_steps

pub type StepLimit = Int where 0 <= it <= max_steps

// A unit of work takes about as long as looking up whether an object has one property.
pub data Budget { work_left: Size = max_work }

// Work goes on after there's none left, until the next `check`.
pub fn Budget.spend(edit self, work: Size) {
  claim @work_left == max(old @work_left - work, 0)

  @work_left = max(@work_left - work, 0)
}

pub fn Budget.check(self) {
  if @work_left == 0 { fail TooHard.too_much_work }
}
