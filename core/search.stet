// Finds the best plans by iterative deepening. It looks for plans with no moves, then for those
// with one, and so on, so it only reads the calendars that short plans could use.

import ./campus { Meeting }
import ./draft { Draft }
import ./graph { Booking, Graph, Outdated }
import ./ranking { PlanCount, Shortlist }
import ./survey { Survey }

pub type Depth = Int where it >= 0

pub data Options {
  // The longest chain of displacements. At 0 nothing moves, and at 1 meetings only move to rooms
  // that are free.
  max_depth: Depth = default_max_depth,
  // The most plans to return.
  max_plans: PlanCount = default_max_plans,
}

export const default_max_depth = 3
export const default_max_plans = 5

type Search {
  max_depth: Depth,
  graph: Graph,
  draft: Draft,
  shortlist: Shortlist,
  // How many moves the plans of this round have.
  move_limit: Int = 0,
  // The fewest moves that a draft needed, of those that were over this round's limit.
  next_move_limit: Int? = none,
}

pub fn best_plans(request: Meeting, options: Options, edit survey: Survey) -> Shortlist {
  // The survey sets a room aside when it outdates the graph, so each room causes one retry at most.
  loop {
    var search = Search.new(request, options)
    search.run(edit survey) catch Outdated(_) { continue }
    return search.shortlist
  }
}

fn Search.new(request: Meeting, options: Options) -> Search {
  var graph = Graph.new()
  draft = Draft.new(graph.booking_id(Booking { meeting: request, home: none }))
  Search { max_depth: options.max_depth, graph, draft, shortlist: Shortlist.new(options.max_plans) }
}

fn Search.run(edit self, edit survey: Survey) {
  while not @shortlist.is_full() {
    @finish_draft(edit survey)
    @move_limit = @next_move_limit.take() else return
  }
}

// Tries each way to finish the draft within this round's limit, and leaves the draft as it was.
// allow(may-not-terminate): each level places another of the bookings that the service has listed.
fn Search.finish_draft(edit self, edit survey: Survey) {
  survey.stop_if_canceled()
  if @draft.depths().any((_, depth) => depth > @max_depth) { return }

  id = @draft.waiting().first() else {
    // A plan with fewer moves was offered in an earlier round.
    if @draft.cost().moves == @move_limit { @shortlist.offer(@draft.plan(@graph, survey)) }
    return
  }

  span = @graph.bookings[id].meeting.span
  for destination in @graph.destinations(id, edit survey) {
    if @draft.has_filled(destination.room, span) { continue }
    if not @can_afford(@draft.extra_moves(destination)) { continue }

    @draft.place(id, span, destination)
    @finish_draft(edit survey)
    @draft.undo()
  }
}

// Returns whether this round allows so many more moves. If not, a later round will.
fn Search.can_afford(edit self, extra_moves: Int) -> Bool {
  moves = @draft.cost().moves + extra_moves
  if moves > @move_limit { @next_move_limit = min(@next_move_limit else moves, moves) }
  moves <= @move_limit
}
