// Limits a search's work, since shuffling rooms can take exponential time. It counts steps and not
// seconds, so that the same campus always gives the same plans.

import ./campus { Caller, stop_if_canceled }

// This is well under a millisecond of work.
const steps_between_cancel_checks = 4096

pub type StepCount = Int where it >= 1

pub data OutOfSteps {}

// A step is one look at a room or a booking. Slower work, such as making a plan, costs several.
pub type Steps { caller: Caller, pub readonly left: Int }

pub fn Steps.new(caller: Caller, count: StepCount) -> Steps { Steps { caller, left: count } }

pub fn Steps.spend(edit self, count: Int) {
  if count > @left { fail OutOfSteps {} }

  period = @left / steps_between_cancel_checks
  @left -= count
  if @left / steps_between_cancel_checks != period { stop_if_canceled(@caller) }
}
