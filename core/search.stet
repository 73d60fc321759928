// Finds the best plans by iterative deepening. It looks for plans with no moves, then for those
// with one, and so on, so it only reads the calendars that short plans could use.

part bounds, series, trouble, zones

import ./answers { follows_answers }
import ./campus { Canceled, Meeting, Room, Span, Time }
import ./draft { Draft }
import ./graph { Booking, BookingId, Destination, Graph, Outdated, RoomId, steps_to_look_through }
import ./plan { CalendarVersion, Move, Plan }
import ./ranking { Cost, PlanCount, Shortlist, is_elsewhere, is_ranked }
import ./steps { OutOfSteps, StepCount, Steps }
import ./survey { Survey }

pub type Depth = Int where it >= 0

pub data Options {
  // The longest chain of displacements. At 0 nothing moves, and at 1 meetings only move to rooms
  // that are free.
  max_depth: Depth = default_max_depth,
  // The most plans to return.
  max_plans: PlanCount = default_max_plans,
  // The most work to do in finding plans, and again in checking them. A search that needs more
  // returns the best plans that it has found and checked.
  max_steps: StepCount = default_max_steps,
  // Of plans with as many moves, those that give the new meeting a room in this building rank
  // first. If it's empty, there's no preference.
  preferred_building: Text = "",
}

fn Options.shortlist(self) -> Shortlist { Shortlist.new(@max_plans, @preferred_building) }

export const default_max_depth = 3
export const default_max_plans = 5
export const default_max_steps = 50_000_000

// What it costs to put one meeting in a plan and hand it to the service. This is what limits the
// memory of a search that's asked for any number of plans.
const steps_per_placement = 100

type Search {
  max_depth: Depth,
  graph: Graph,
  draft: Draft,
  shortlist: Shortlist,
  steps: Steps,
  // How many moves the plans of this round have.
  move_limit: Int = 0,
  // The fewest moves that a draft needed, of those that were over this round's limit.
  next_move_limit: Int? = none,
  // If this is set, the round ends at its first plan, even if that has fewer moves than the limit.
  takes_first: Bool = false,
  // If this is set, the round is for just some dates of a series.
  zone: Zone? = none,
}

pub data Found { plans: List<Plan>, ran_out_of_steps: Bool, trouble: List<Trouble> = [] }

pub fn best_plans(request: Meeting, options: Options, edit survey: Survey) -> Found {
  claim follows_answers(old survey, survey)
  claim if succeeds { is_ranked(result.plans, options.preferred_building) }

  steps = Steps.new(survey.caller, options.max_steps)
  var search = Search.new([request], options, Graph.new(options.preferred_building), steps)

  // The plans of earlier tries, in case the steps run out before they're found again.
  var earlier = List<Plan>()

  // Each retry follows a room being set aside, or a failed read being made good, which happen once.
  loop {
    invariant follows_answers(old survey, survey)
    invariant search.shortlist.preferred_building == options.preferred_building

    search.run(edit survey) catch problem {
      match problem {
        Outdated(_) => {
          earlier.append(search.shortlist.best_first())
          search.graph.forget_destinations()
          search = Search.new([request], options, search.graph, search.steps)
          continue
        }
        OutOfSteps(_) => {
          latest = search.shortlist.best_first()
          if earlier.is_empty() { return Found { plans: latest, ran_out_of_steps: true } }

          earlier.append(latest)
          plans = best_of_tries(earlier, options, survey)
          return Found { plans, ran_out_of_steps: true }
        }
        Canceled(canceled) => fail canceled
      }
    }

    return Found { plans: search.shortlist.best_first(), ran_out_of_steps: false }
  }
}

// Returns the best of several tries' plans, once each, leaving out those that are outdated.
fn best_of_tries(take plans: List<Plan>, options: Options, survey: Survey) -> List<Plan> {
  var shortlist = options.shortlist(), seen = Set<(Text, List<Move>)>()
  for found in take plans {
    if found.versions.any(named => survey.set_aside.has(named.room)) { continue }

    // Two tries may list the same moves in different orders.
    moves = found.moves.sorted_by(
      move => (move.from.id, move.meeting.id, move.meeting.span.start, move.meeting.span.end)
    )
    if seen.add((found.room.id, moves)) { shortlist.offer(found) }
  }

  shortlist.best_first()
}

fn Search.new(requests: [Meeting], options: Options, take graph: Graph, steps: Steps) -> Search {
  draft = Draft.new(requests.map(request => graph.request_id(request)))
  Search { max_depth: options.max_depth, graph, draft, shortlist: options.shortlist(), steps }
}

fn Search.run(edit self, edit survey: Survey) {
  claim follows_answers(old survey, survey)

  while not @shortlist.is_full() {
    @finish_draft(edit survey)
    @move_limit = @next_move_limit.take() else return
  }
}

// Tries each way to finish the draft within this round's limit, and leaves the draft as it was.
// allow(may-not-terminate): each level places another of the bookings that the service has listed.
fn Search.finish_draft(edit self, edit survey: Survey) {
  claim follows_answers(old survey, survey)
  claim @shortlist.preferred_building == (old @shortlist).preferred_building

  needs = @promising_needs(edit survey) else return
  need = hardest(take needs) else {
    // A plan with fewer moves was offered in an earlier round.
    if @spare_moves() == 0 or @takes_first { @offer_draft(survey) }
    return
  }

  span = @graph.bookings[need.id].meeting.span
  for choice in need.choices {
    if not @can_afford(choice.extra_moves) { return }

    destination = need.destinations[choice.at]
    extra_changes = if choice.changes_building { 1 } else { 0 }
    if not @could_rank(extra_changes, goes_elsewhere: destination.is_elsewhere) { continue }

    @draft.place(need.id, span, destination, choice.extra_moves)
    @finish_draft(edit survey)
    @draft.undo()
  }
}

// Returns the meeting with the fewest free rooms, so that a dead end shows early. The others are
// dropped, or each level of the search would hold its own list of them.
fn hardest(take needs: List<Need>) -> Need? {
  at = try needs.find_min_by(need => (need.free_room_count(), need.choices.size))
  needs.swap_remove(at)
}

// The steps are spent last, so that a search which runs out here still returns this plan.
fn Search.offer_draft(edit self, survey: Survey) {
  found = @draft.plan(@graph, survey)
  placement_count = 1 + found.moves.size
  @shortlist.offer(found)
  @steps.spend(steps_per_placement * placement_count)
}

// Returns the waiting meetings, or none if the draft can't lead to a plan that this round wants.
fn Search.promising_needs(edit self, edit survey: Survey) -> List<Need>? {
  claim follows_answers(old survey, survey)

  depths = @draft.depths(edit @steps)
  if depths.any((_, depth) => depth > @max_depth) { return none }

  var needs = List<Need>()
  for id in @draft.waiting() {
    needs.push(try @need(id, @max_depth - depths[id], edit survey))
  }

  if not @can_afford(@fewest_displaced(needs)) { return none }
  if not @could_rank(fewest_building_changes(needs, @spare_moves())) { return none }
  for need in needs {
    way_out = try @longest_way_out(need, @max_depth - depths[need.id], edit survey)
    if not @can_afford(way_out) { return none }
  }

  needs
}

// Returns a booking's destinations, and spends the steps that it takes to look through them.
fn Search.destinations(edit self, id: BookingId, edit survey: Survey) -> Frozen<List<Destination>> {
  claim follows_answers(old survey, survey)

  destinations = if @zone is some(zone) and not zone.span.covers(@graph.bookings[id].meeting.span) {
    @graph.destinations_during(id, zone.span, edit survey, edit @steps)
  } else {
    @graph.destinations(id, edit survey, edit @steps)
  }

  @steps.spend(steps_to_look_through(destinations))
  destinations
}

// Returns how many more moves it would count for if this booking lost its room.
fn Search.moves_for(self, id: BookingId) -> Int {
  if @draft.has_displaced(id) { return 0 }

  zone = @zone else return 1
  if zone.span.covers(@graph.bookings[id].meeting.span) { 1 } else { zone.moves_per_crosser }
}

fn Search.extra_moves(self, destination: Destination) -> Int {
  destination.occupants.sum(id => @moves_for(id))
}

// Returns whether this round allows so many more moves. If not, a later round will.
fn Search.can_afford(edit self, extra_moves: Int) -> Bool {
  moves = @draft.cost().moves + extra_moves
  if moves > @move_limit { @next_move_limit = min(@next_move_limit else moves, moves) }
  moves <= @move_limit
}

fn Search.spare_moves(self) -> Int { @move_limit - @draft.cost().moves }

// Returns whether a plan of this round would make the shortlist with so many more building changes.
// `goes_elsewhere` says that the new meeting is about to be put outside the preferred building.
fn Search.could_rank(self, extra_changes: Int, goes_elsewhere: Bool = false) -> Bool {
  if @takes_first { return not @shortlist.is_full() }

  so_far = @draft.cost()
  @shortlist.has_room_for(Cost {
    moves: @move_limit,
    is_elsewhere: so_far.is_elsewhere or goes_elsewhere,
    building_changes: so_far.building_changes + extra_changes,
  })
}
