// Puts plans in order, and keeps the best few.

import ./plan { Move, Plan }

// What a plan asks of people. Fewer moves is better, and then fewer changes of building.
pub data Cost { moves: Int, building_changes: Int }

pub fn Cost.is_below(self, other: Cost) -> Bool {
  @moves < other.moves or (@moves == other.moves and @building_changes < other.building_changes)
}

fn cost_of(plan: Plan) -> Cost {
  far_moves = plan.moves.count(move => move.from.building != move.to.building)
  Cost { moves: plan.moves.size, building_changes: far_moves }
}

pub spec fn building_changes(plan: Plan) -> Int {
  plan.moves.count(move => move.from.building != move.to.building)
}

// True if `a` may be listed before `b`.
pub spec fn may_precede(a: Plan, b: Plan) -> Bool {
  a.moves.size <= b.moves.size
    and if a.moves.size == b.moves.size { building_changes(a) <= building_changes(b) }
}

pub spec fn is_ranked(plans: [Plan]) -> Bool {
  every i in 0..plans.size {
    every j in i..plans.size { may_precede(plans[i], plans[j]) }
  }
}

pub type PlanCount = Int where it >= 1

// The best plans so far, best first. Those that tie are in the order that they were offered.
pub type Shortlist { capacity: PlanCount, pub readonly plans: List<Plan> = [] }
  claim is_ranked(@plans) and @plans.size <= @capacity

pub fn Shortlist.new(capacity: PlanCount) -> Shortlist { Shortlist { capacity } }

pub fn Shortlist.is_full(self) -> Bool { @plans.size >= @capacity }

// Returns whether a plan with this cost would get on the list.
pub fn Shortlist.has_room_for(self, cost: Cost) -> Bool {
  not @is_full() or cost.is_below(cost_of(@plans[@plans.size - 1]))
}

pub fn Shortlist.offer(edit self, take plan: Plan) {
  claim @plans.size == min((old @plans).size + 1, @capacity)

  cost = cost_of(plan)
  at = @plans.find_where(kept => cost.is_below(cost_of(kept))) else @plans.size
  @plans.insert(at, plan)
  @plans.truncate(@capacity)
}
