// Puts plans in order, and keeps the best few.

import ./plan { Move, Plan }

// What a plan asks of people. Fewer moves is better, and then fewer changes of building.
pub data Cost { moves: Int, building_changes: Int }

pub fn Cost.is_below(self, other: Cost) -> Bool {
  @moves < other.moves or (@moves == other.moves and @building_changes < other.building_changes)
}

fn cost_of(plan: Plan) -> Cost {
  far_moves = plan.moves.count(move => move.from.building != move.to.building)
  Cost { moves: plan.moves.size, building_changes: far_moves }
}

pub spec fn building_changes(plan: Plan) -> Int {
  plan.moves.count(move => move.from.building != move.to.building)
}

// True if `a` may be listed before `b`.
pub spec fn may_precede(a: Plan, b: Plan) -> Bool {
  a.moves.size <= b.moves.size
    and if a.moves.size == b.moves.size { building_changes(a) <= building_changes(b) }
}

pub spec fn is_ranked(plans: [Plan]) -> Bool {
  every i in 0..plans.size {
    every j in i..plans.size { may_precede(plans[i], plans[j]) }
  }
}

pub type PlanCount = Int where it >= 1

// The best plans so far. Of those that tie, the one that was offered first is better.
pub type Shortlist {
  capacity: PlanCount,
  // The worst is on top, so an offer is quick however many plans are wanted.
  entries: Heap<Entry> = Heap(),
  offer_count: Int = 0,
}
  claim @entries.size <= @capacity
  claim every entry in @entries.items() {
    entry.cost.moves == entry.plan.moves.size
      and entry.cost.building_changes == building_changes(entry.plan)
  }

type Entry { plan: Plan, cost: Cost, offer_number: Int }

fn Entry.rank(self) -> (Int, Int, Int) { (@cost.moves, @cost.building_changes, @offer_number) }

fn is_worse(a: Entry, b: Entry) -> Bool { b.rank() < a.rank() }

pub fn Shortlist.new(capacity: PlanCount) -> Shortlist { Shortlist { capacity } }

pub fn Shortlist.is_full(self) -> Bool { @entries.size >= @capacity }

// Returns whether a plan with this cost would get on the list.
pub fn Shortlist.has_room_for(self, cost: Cost) -> Bool {
  not @is_full() or (@entries.peek() is some(worst) and cost.is_below(worst.cost))
}

pub fn Shortlist.offer(edit self, take plan: Plan) {
  claim @entries.size == min((old @entries).size + 1, @capacity)

  cost = cost_of(plan)
  @entries.push(Entry { plan, cost, offer_number: @offer_count }, is_worse)
  @offer_count += 1
  if @entries.size > @capacity { @entries.pop(is_worse) }
}

pub fn Shortlist.best_first(take self) -> List<Plan> {
  claim is_ranked(result)

  var entries = (take @entries).into_list()
  entries.sort_by(entry => entry.rank())

  var plans = List<Plan>()
  for entry in take entries { plans.push(entry.plan) }
  plans
}
