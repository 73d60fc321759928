// Puts plans in order, and keeps the best few.

import ./campus { Room }
import ./plan { Move, Plan }

// What a plan asks of people. Fewer moves is better, then a room in the preferred building, and
// then fewer changes of building.
pub data Cost { moves: Int, is_elsewhere: Bool, building_changes: Int }

pub fn Cost.is_below(self, other: Cost) -> Bool {
  (@moves, @is_elsewhere, @building_changes)
    < (other.moves, other.is_elsewhere, other.building_changes)
}

// Returns whether there's a preferred building, and this room isn't in it.
pub fn is_elsewhere(room: Room, preferred_building: Str) -> Bool {
  not preferred_building.is_empty() and room.building != preferred_building
}

fn cost_of(plan: Plan, preferred_building: Str) -> Cost {
  Cost {
    moves: plan.moves.size,
    is_elsewhere: is_elsewhere(plan.room, preferred_building),
    building_changes: plan.moves.count(move => move.from.building != move.to.building),
  }
}

// Plans that tie keep their order.
pub fn sort_by_cost(edit plans: List<Plan>, preferred_building: Str) {
  plans.sort_with((a, b) => cost_of(a, preferred_building).is_below(cost_of(b, preferred_building)))
}

pub spec fn building_changes(plan: Plan) -> Int {
  plan.moves.count(move => move.from.building != move.to.building)
}

// With no preference, every plan meets it.
pub spec fn meets_preference(plan: Plan, building: Text) -> Bool {
  building == "" or plan.room.building == building
}

// True if `a` may be listed before `b`.
pub spec fn may_precede(a: Plan, b: Plan, preferred_building: Text) -> Bool {
  if a.moves.size != b.moves.size {
    a.moves.size < b.moves.size
  } else if meets_preference(a, preferred_building) != meets_preference(b, preferred_building) {
    meets_preference(a, preferred_building)
  } else {
    building_changes(a) <= building_changes(b)
  }
}

pub spec fn is_ranked(plans: [Plan], preferred_building: Text) -> Bool {
  every i in 0..plans.size {
    every j in i..plans.size { may_precede(plans[i], plans[j], preferred_building) }
  }
}

pub type PlanCount = Int where it >= 1

// The best plans so far. Of those that tie, the one that was offered first is better.
pub type Shortlist {
  capacity: PlanCount,
  pub readonly preferred_building: Text,
  // The worst is on top, so an offer is quick however many plans are wanted.
  entries: Heap<Entry> = Heap(),
  offer_count: Int = 0,
}
  claim @entries.size <= @capacity
  claim every entry in @entries.items() {
    entry.cost.moves == entry.plan.moves.size
      and entry.cost.is_elsewhere == not meets_preference(entry.plan, @preferred_building)
      and entry.cost.building_changes == building_changes(entry.plan)
  }

type Entry { plan: Plan, cost: Cost, offer_number: Int }

fn Entry.rank(self) -> (Int, Bool, Int, Int) {
  (@cost.moves, @cost.is_elsewhere, @cost.building_changes, @offer_number)
}

fn is_worse(a: Entry, b: Entry) -> Bool { b.rank() < a.rank() }

pub fn Shortlist.new(capacity: PlanCount, take preferred_building: Text) -> Shortlist {
  Shortlist { capacity, preferred_building }
}

pub fn Shortlist.is_full(self) -> Bool { @entries.size >= @capacity }

// Returns what a plan has to cost less than to get on the list, or none if any would.
pub fn Shortlist.cost_to_beat(self) -> Cost? {
  if @is_full() { @entries.peek()?.cost } else { none }
}

// Returns whether a plan with this cost would get on the list.
pub fn Shortlist.has_room_for(self, cost: Cost) -> Bool {
  to_beat = @cost_to_beat() else return true
  cost.is_below(to_beat)
}

pub fn Shortlist.offer(edit self, take plan: Plan) {
  claim @entries.size == min((old @entries).size + 1, @capacity)

  cost = cost_of(plan, @preferred_building)
  @entries.push(Entry { plan, cost, offer_number: @offer_count }, is_worse)
  @offer_count += 1
  if @entries.size > @capacity { @entries.pop(is_worse) }
}

pub fn Shortlist.best_first(take self) -> List<Plan> {
  claim is_ranked(result, old @preferred_building)

  var entries = (take @entries).into_list()
  entries.sort_by(entry => entry.rank())

  var plans = List<Plan>()
  for entry in take entries { plans.push(entry.plan) }
  plans
}
