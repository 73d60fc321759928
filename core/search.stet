// Finds the best plans by iterative deepening. It looks for plans with no moves, then for those
// with one, and so on, so it only reads the calendars that short plans could use. The look at one
// limit on moves is a *round*. The module's files are these, from the top down:
// - single.stet and series.stet choose which room to try next, and trouble.stet says why a series
//   has no plan. tries.stet starts either search over, and turns.stet shares out its steps.
// - round.stet runs a round. bounds.stet, probe.stet and splits.stet keep it from trying every
//   shuffle.
// - zones.stet cuts up time, into stages for a series (stages.stet) and into parts for a split
//   (floors.stet).

part bounds, floors, probe, round, series, single, splits, stages, tries, trouble, turns, zones

import ./answers { follows_answers }
import ./campus { Caller, Canceled, Meeting, Room, Span, Time, all_time }
import ./draft { Draft }
import ./graph { Booking, BookingId, Destination, Graph, Outdated, RoomId, steps_to_look_through }
import ./plan { CalendarVersion, Move, Plan }
import ./ranking { Cost, PlanCount, Shortlist, is_elsewhere, is_ranked }
import ./steps { OutOfSteps, StepCount, Steps }
import ./survey { Survey }

pub type Depth = Int where it >= 0

pub data Options {
  // The longest chain of displacements. At 0 nothing moves, and at 1 meetings only move to rooms
  // that are free.
  max_depth: Depth = default_max_depth,
  // The most plans to return.
  max_plans: PlanCount = default_max_plans,
  // The most work to do in finding plans, and again in checking them. A search that needs more
  // returns the best plans that it has found and checked.
  max_steps: StepCount = default_max_steps,
  // Of plans with as many moves, those that give the new meeting a room in this building rank
  // first. If it's empty, there's no preference.
  preferred_building: Text = "",
}

fn Options.shortlist(self) -> Shortlist { Shortlist.new(@max_plans, @preferred_building) }

export const default_max_depth = 3
export const default_max_plans = 5
export const default_max_steps = 50_000_000

// What it costs to put one meeting in a plan and hand it to the service. This is what limits the
// memory of a search that's asked for any number of plans.
const steps_per_placement = 100

type Search {
  max_depth: Depth,
  pace: Pace,
  graph: Graph,
  steps: Steps,
  floors: Map<Part, Floor> = Map(),
  // The room that each booking had in the latest example for a part, which a round tries first.
  hints: Map<BookingId, RoomId> = Map(),
  // What the latest split cost, if it ruled nothing out. It starts high, so that an ordinary search
  // never splits.
  wasted_on_splits: Int = 250_000,
}

pub data Found { plans: List<Plan>, ran_out_of_steps: Bool, trouble: List<Trouble> = [] }

fn Search.new(options: Options, pace: Pace, caller: Caller) -> Search {
  steps = Steps.new(caller, options.max_steps)
  Search { max_depth: options.max_depth, pace, graph: Graph.new(), steps }
}

fn Search.forget_calendars(edit self) {
  @graph.forget_destinations()
  @floors.clear()
}

// A room that's being tried. `Progress` is what one kind of search knows so far of freeing it.
type Candidate<Progress: Owned> {
  room: RoomId,
  // Whether it's outside the preferred building. That's all that a search knows of the preference.
  is_elsewhere: Bool,
  // No plan that's still to be found for it has fewer.
  fewest_moves: Int = 0,
  progress: Progress,
}

fn Search.candidate<Progress: Owned>(
  self,
  room: RoomId,
  shortlist: Shortlist,
  take progress: Progress,
) -> Candidate<Progress> {
  building = shortlist.preferred_building
  Candidate { room, is_elsewhere: is_elsewhere(@graph.rooms[room], building), progress }
}

fn Candidate.could_rank(self, shortlist: Shortlist) -> Bool {
  lowest_cost = Cost { moves: @fewest_moves, is_elsewhere: @is_elsewhere, building_changes: 0 }
  shortlist.has_room_for(lowest_cost)
}

// Gives a round a turn, and offers each plan that could get on the shortlist. Returns whether the
// round is over.
fn Search.offer_plans(
  edit self,
  edit round: Round,
  turn: Int,
  edit shortlist: Shortlist,
  edit survey: Survey,
) -> Bool {
  claim follows_answers(old survey, survey)
  claim shortlist.preferred_building == (old shortlist).preferred_building

  start = @steps.left
  loop {
    round.aim_below(shortlist.cost_to_beat())
    stop = @resume(edit round, turn - (start - @steps.left), edit survey)
    if stop is not :draft_finished { return stop is :round_over }

    // A plan with fewer moves was offered in an earlier round.
    if round.spare_moves() > 0 { continue }

    // The steps are spent last, so that a search which runs out here still returns this plan.
    found = round.draft.plan(@graph, survey)
    step_count = steps_to_make(found)
    shortlist.offer(found)
    @steps.spend(step_count)
  }
}

fn steps_to_make(found: Plan) -> Int { steps_per_placement * (1 + found.moves.size) }

// Returns the waiting meetings, or none if the draft can't lead to a plan that the round wants.
fn Search.promising_needs(edit self, edit round: Round, edit survey: Survey) -> List<Need>? {
  claim follows_answers(old survey, survey)

  depths = round.draft.depths(edit @steps)
  if depths.any((_, depth) => depth > @max_depth) { return none }

  waiting = round.draft.waiting()
  var needs = List<Need>()
  needs.reserve(waiting.size)
  for id in waiting {
    needs.push(try @need(round, id, @max_depth - depths[id], edit survey))
  }

  shares = round.shares(needs, @graph)
  if not round.can_afford(shares.moves.sum()) { return none }

  // A round that isn't hard does better to try the dear choices, since a dead end saves it a round
  // with a higher limit.
  if @is_hard(round) and not round.drop_dear_choices(edit needs, shares, @graph) { return none }
  if not round.could_rank(fewest_building_changes(needs, round.spare_moves())) { return none }

  // The latest to be displaced are the likeliest to be stuck.
  for at in reverse 0..needs.size {
    invariant follows_answers(old survey, survey)

    depth_left = @max_depth - depths[needs[at].id]
    way_out = round.known_way_out(needs[at], @graph)
      else try @longest_way_out(round, needs[at], depth_left, edit survey)
    if not round.can_afford(way_out) { return none }
    needs[at].way_out = way_out
  }

  needs
}

// Returns a booking's destinations, and spends the steps that it takes to look through them.
fn Search.destinations(
  edit self,
  round: Round,
  id: BookingId,
  edit survey: Survey,
) -> Frozen<List<Destination>> {
  claim follows_answers(old survey, survey)

  span = @graph.bookings[id].meeting.span
  destinations = if round.goal.zone is some(zone) and not zone.span.covers(span) {
    @graph.destinations_during(id, zone.span, edit survey, edit @steps)
  } else {
    @graph.destinations(id, edit survey, edit @steps)
  }

  @steps.spend(steps_to_look_through(destinations))
  destinations
}
