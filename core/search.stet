// Finds the best plans by iterative deepening. It looks for plans with no moves, then for those
// with one, and so on, so it only reads the calendars that short plans could use.

import ./campus { Meeting }
import ./draft { Draft }
import ./graph { Booking, BookingId, Destination, Graph, Outdated }
import ./ranking { PlanCount, Shortlist }
import ./steps { OutOfSteps, StepCount, Steps }
import ./survey { Canceled, Survey }

pub type Depth = Int where it >= 0

pub data Options {
  // The longest chain of displacements. At 0 nothing moves, and at 1 meetings only move to rooms
  // that are free.
  max_depth: Depth = default_max_depth,
  // The most plans to return.
  max_plans: PlanCount = default_max_plans,
  // The most work to do. A search that needs more returns the best plans that it has found.
  max_steps: StepCount = default_max_steps,
}

export const default_max_depth = 3
export const default_max_plans = 5
export const default_max_steps = 50_000_000

type Search {
  max_depth: Depth,
  graph: Graph,
  draft: Draft,
  shortlist: Shortlist,
  steps: Steps,
  // How many moves the plans of this round have.
  move_limit: Int = 0,
  // The fewest moves that a draft needed, of those that were over this round's limit.
  next_move_limit: Int? = none,
}

pub data Found { shortlist: Shortlist, ran_out_of_steps: Bool }

pub fn best_plans(request: Meeting, options: Options, edit survey: Survey) -> Found {
  var search = Search.new(request, options, Steps.new(options.max_steps))

  // The survey sets a room aside when it outdates the graph, so each room causes one retry at most.
  loop {
    search.run(edit survey) catch problem {
      match problem {
        Outdated(_) => {
          search = Search.new(request, options, search.steps)
          continue
        }
        OutOfSteps(_) => return Found { shortlist: search.shortlist, ran_out_of_steps: true }
        Canceled(canceled) => fail canceled
      }
    }

    return Found { shortlist: search.shortlist, ran_out_of_steps: false }
  }
}

fn Search.new(request: Meeting, options: Options, steps: Steps) -> Search {
  var graph = Graph.new()
  draft = Draft.new(graph.booking_id(Booking { meeting: request, home: none }))
  Search {
    max_depth: options.max_depth,
    graph,
    draft,
    shortlist: Shortlist.new(options.max_plans),
    steps,
  }
}

fn Search.run(edit self, edit survey: Survey) {
  while not @shortlist.is_full() {
    @finish_draft(edit survey)
    @move_limit = @next_move_limit.take() else return
  }
}

// Tries each way to finish the draft within this round's limit, and leaves the draft as it was.
// allow(may-not-terminate): each level places another of the bookings that the service has listed.
fn Search.finish_draft(edit self, edit survey: Survey) {
  survey.stop_if_canceled()
  if @draft.depths(edit @steps).any((_, depth) => depth > @max_depth) { return }

  id = @draft.waiting().first() else {
    // A plan with fewer moves was offered in an earlier round.
    if @draft.cost().moves == @move_limit { @shortlist.offer(@draft.plan(@graph, survey)) }
    return
  }

  span = @graph.bookings[id].meeting.span
  for destination in @destinations(id, edit survey) {
    if @draft.has_filled(destination.room, span) { continue }
    if not @can_afford(@draft.extra_moves(destination)) { continue }

    @draft.place(id, span, destination)
    @finish_draft(edit survey)
    @draft.undo()
  }
}

// Returns a booking's destinations, and spends the steps that it takes to look through them.
fn Search.destinations(edit self, id: BookingId, edit survey: Survey) -> Frozen<List<Destination>> {
  destinations = @graph.destinations(id, edit survey)
  @steps.spend(destinations.sum(destination => 1 + destination.occupants.size))
  destinations
}

// Returns whether this round allows so many more moves. If not, a later round will.
fn Search.can_afford(edit self, extra_moves: Int) -> Bool {
  moves = @draft.cost().moves + extra_moves
  if moves > @move_limit { @next_move_limit = min(@next_move_limit else moves, moves) }
  moves <= @move_limit
}
