// Limits a search's work, since shuffling rooms can take exponential time. It counts steps and not
// seconds, so that the same campus always gives the same plans.

pub type StepCount = Int where it >= 1

pub data OutOfSteps {}

// A step is one look at a room or a booking.
pub type Steps { left: Int }

pub fn Steps.new(count: StepCount) -> Steps { Steps { left: count } }

pub fn Steps.spend(edit self, count: Int) {
  if count > @left { fail OutOfSteps {} }
  @left -= count
}
