// A plan that's being built. Placing a meeting displaces the ones in its way, which then wait for
// rooms of their own. The draft is finished when none is waiting.

import ./campus { Span }
import ./graph { BookingId, Destination, Graph, RoomId }
import ./plan { CalendarVersion, Move, Plan }
import ./steps { Steps }
import ./survey { Survey }

pub type Draft {
  // How many new meetings there are. They all go to one room.
  request_count: Int,
  // The new meetings, and then each booking that has lost its room, in that order.
  displaced: Set<BookingId>,
  placed: Map<BookingId, Placement> = Map(),
  // When each room is taken by meetings that were placed in it, in order. They never overlap.
  arrivals: Map<RoomId, List<Span>> = Map(),
  // Most bookings and rooms are in neither of those, which these show without a lookup.
  marks: Marks = Marks {},
  // What it costs so far. A meeting that's waiting already counts as a move.
  pub readonly moves: Int = 0,
  pub readonly building_changes: Int = 0,
}

// Each has the `bit` of every booking that has lost its room, or of every room with an arrival.
data Marks { bookings: u64 = 0, rooms: u64 = 0 }

fn bit(number: Int) -> u64 { u64(1) << (number & 63) }

type Placement {
  destination: Destination,
  extra_moves: Int,
  extra_changes: Int,
  // For undoing it: how the draft stood before it, and its position in the room's arrivals.
  displaced_before: Int,
  marks_before: Marks,
  arrival_at: Int,
}

pub fn Draft.new(requests: [BookingId]) -> Draft {
  Draft { request_count: requests.size, displaced: Set.of(requests) }
}

pub fn Draft.waiting(self) -> List<BookingId> {
  var ids = @displaced.keys()
  ids.retain(id => not @placed.has(id))
  ids
}

pub fn Draft.has_displaced(self, id: BookingId) -> Bool {
  @marks.bookings & bit(Int(id)) != 0 and @displaced.has(id)
}

// Returns whether the draft has already put a meeting in a room during `span`.
pub fn Draft.has_filled(self, room: RoomId, span: Span) -> Bool {
  if @marks.rooms & bit(Int(room)) == 0 { return false }

  spans = @arrivals.get(room) else return false
  spans.get(count_before(spans, span)) is some(next) and next.overlaps(span)
}

// Returns how many of a room's arrivals are over when `span` starts.
fn count_before(spans: [Span], span: Span) -> Int {
  spans.partition_point(taken => taken.end <= span.start)
}

// `extra_moves` is what the meetings that it displaces count for, and `extra_changes` is what its
// own change of building does.
pub fn Draft.place(
  edit self,
  id: BookingId,
  span: Span,
  destination: Destination,
  extra_moves: Int,
  extra_changes: Int,
) {
  edit spans = @arrivals.get_or_insert(destination.room, [])
  arrival_at = count_before(spans, span)
  spans.insert(arrival_at, span)

  @placed[id] = Placement {
    destination,
    extra_moves,
    extra_changes,
    displaced_before: @displaced.size,
    marks_before: @marks,
    arrival_at,
  }

  @displaced.extend(destination.occupants)
  for other in destination.occupants { @marks.bookings |= bit(Int(other)) }
  @marks.rooms |= bit(Int(destination.room))
  @moves += extra_moves
  @building_changes += extra_changes
}

pub fn Draft.placed_count(self) -> Int { @placed.size }

// Returns how many meetings are placed or waiting.
pub fn Draft.size(self) -> Int { @displaced.size }

// Returns the bookings that lost their rooms after the first `placed_count` placements.
pub fn Draft.displaced_after(self, placed_count: Int) -> List<BookingId> {
  if placed_count == @placed.size { return [] }
  @displaced.keys()[@placed.value_at(placed_count).displaced_before..]
}

// Returns the placements that make a draft of just the meetings during `span`, and of the chains
// that lead to them. No chain is longer in that draft than in this one.
pub fn Draft.placements_during(self, span: Span, graph: Graph) -> List<(BookingId, Destination)> {
  var kept = Set.of(@displaced.keys().filter(id => graph.bookings[id].meeting.span.overlaps(span)))
  for id in reverse @placed.keys() {
    if @placed[id].destination.occupants.any(other => kept.has(other)) { kept.add(id) }
  }

  @placed.keys().filter(id => kept.has(id)).map(id => {
    destination = @placed[id].destination
    occupants = destination.occupants.filter(other => kept.has(other))
    (id, Destination { ..destination, occupants })
  })
}

// Undoes all but the first `placed_count` placements.
pub fn Draft.undo_to(edit self, placed_count: Int) {
  while @placed.size > placed_count { @undo() }
}

// Undoes the latest placement.
fn Draft.undo(edit self) {
  placement = @placed.swap_remove(@placed.key_at(@placed.size - 1)) else panic("it was just found")
  while @displaced.size > placement.displaced_before {
    @displaced.swap_remove(@displaced.key_at(@displaced.size - 1))
  }

  _ = @arrivals[placement.destination.room].remove(placement.arrival_at)
  @marks = placement.marks_before
  @moves -= placement.extra_moves
  @building_changes -= placement.extra_changes
}

// Returns the length of the longest chain that leads to each displaced meeting. A chain starts at
// a new meeting, goes from a meeting to one that was in its new room, and visits none twice.
// Further placements only lengthen chains, so a draft that's too deep can't recover.
pub fn Draft.depths(self, edit steps: Steps) -> Map<BookingId, Int> {
  var depths = Map<BookingId, Int>(), chain = Set<BookingId>()
  depths.reserve(@displaced.size)
  for at in 0..@request_count {
    @follow_chains(@displaced.key_at(at), edit chain, edit depths, edit steps)
  }

  depths
}

fn Draft.follow_chains(
  self,
  id: BookingId,
  edit chain: Set<BookingId>,
  edit depths: Map<BookingId, Int>,
  edit steps: Steps,
) {
  steps.spend(1)
  depths[id] = max(depths.get(id) else 0, chain.size)
  placement = @placed.get(id) else return

  chain.add(id)
  for occupant in placement.destination.occupants {
    if not chain.has(occupant) {
      @follow_chains(occupant, edit chain, edit depths, edit steps)
    }
  }

  chain.swap_remove(id)
}

// Returns a finished draft as a plan. The last meeting to be displaced comes first.
pub fn Draft.plan(self, graph: Graph, survey: Survey) -> Plan {
  room = graph.rooms[@placed[@displaced.key_at(0)].destination.room]
  var moves = List<Move>(), touched = Set.of([room.id])
  for id in reverse @displaced.keys() {
    booking = graph.bookings[id]
    home = booking.home else continue
    to = graph.rooms[@placed[id].destination.room]
    moves.push(Move { meeting: booking.meeting, from: graph.rooms[home], to })

    // A meeting only leaves a room that another enters, so this covers the rooms that are left too.
    touched.add(to.id)
  }

  versions = touched.map(id => CalendarVersion { room: id, version: survey.readings[id].version })
  Plan { room, moves, versions }
}
