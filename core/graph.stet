// Works out where each meeting could go and whom it would displace there, when that's first needed.
// Rooms and bookings are numbered, so that a search doesn't compare text.

import ./answers { follows_answers }
import ./campus { Meeting, Room, Span }
import ./steps { Steps }
import ./survey { Survey }

// What it costs to look up a room and its calendar by the room's ID.
const steps_per_new_destination = 10

pub type RoomId = index of Graph.rooms
pub type BookingId = index of Graph.bookings

// A meeting and its room. The new meeting has no room yet.
pub data Booking { meeting: Meeting, home: RoomId? }

// Another room that suits a booking, whose calendar was read and has nothing pinned in the way.
pub data Destination { room: RoomId, changes_building: Bool, occupants: List<BookingId> }

// A calendar that the graph was built on has changed, is malformed, or has been read for a time
// that had failed.
pub data Outdated {}

pub type Graph {
  pub readonly rooms: List<Room> = [],
  pub readonly bookings: List<Booking> = [],
  room_ids: Map<Text, RoomId> = Map(),
  booking_ids: Map<Booking, BookingId> = Map(),
  explored: Map<BookingId, Frozen<List<Destination>>> = Map(),
  looked_up: Map<(RoomId, Span), List<BookingId>?> = Map(),
  clipped: Map<(BookingId, Span), Frozen<List<Destination>>> = Map(),
}

pub fn Graph.new() -> Graph { Graph {} }

// Drops all that came from calendars, once they're outdated. Rooms keep their first buildings.
pub fn Graph.forget_destinations(edit self) {
  @explored.clear()
  @looked_up.clear()
  @clipped.clear()
}

// Returns a booking's number, and gives it one if it's new.
pub fn Graph.booking_id(edit self, booking: Booking) -> BookingId {
  if @booking_ids.get(booking) is some(known) { return known }

  @bookings.push(booking)
  id = BookingId.at(@bookings, @bookings.size - 1)
  @booking_ids[booking] = id
  id
}

pub fn Graph.request_id(edit self, request: Meeting) -> BookingId {
  @booking_id(Booking { meeting: request, home: none })
}

fn Graph.room_id(edit self, room: Room) -> RoomId {
  if @room_ids.get(room.id) is some(known) { return known }

  @rooms.push(room)
  id = RoomId.at(@rooms, @rooms.size - 1)
  @room_ids[room.id] = id
  id
}

// Returns the rooms that suit a booking, as the service listed them.
pub fn Graph.suitable_rooms(
  edit self,
  id: BookingId,
  edit survey: Survey,
  edit steps: Steps,
) -> List<RoomId> {
  claim follows_answers(old survey, survey)

  room_ids = survey.suitable_rooms(@bookings[id].meeting).map(room => @room_id(room))
  steps.spend(steps_per_new_destination * room_ids.size)
  room_ids
}

// Returns a booking's destinations, in the order that the service listed the rooms.
pub fn Graph.destinations(
  edit self,
  id: BookingId,
  edit survey: Survey,
  edit steps: Steps,
) -> Frozen<List<Destination>> {
  claim follows_answers(old survey, survey)

  if @explored.get(id) is some(known) { return known }

  // Every room is numbered first, so that its building is kept even if a read outdates the graph.
  booking = @bookings[id]
  room_ids = @suitable_rooms(id, edit survey, edit steps)

  var found = List<Destination>(), seen = Set<RoomId>()
  for room_id in room_ids {
    if room_id == booking.home or not seen.add(room_id) { continue }
    if @destination(booking, room_id, edit survey, edit steps) is some(destination) {
      found.push(destination)
    }
  }

  @explored[id] = Frozen.of(found)
  @explored[id]
}

// Returns a booking's destinations, with only the occupants that are there at some time in `span`.
pub fn Graph.destinations_during(
  edit self,
  id: BookingId,
  span: Span,
  edit survey: Survey,
  edit steps: Steps,
) -> Frozen<List<Destination>> {
  claim follows_answers(old survey, survey)

  if @clipped.get((id, span)) is some(known) { return known }

  whole = @destinations(id, edit survey, edit steps)
  steps.spend(steps_to_look_through(whole))
  found = Frozen.of(whole.map(destination => Destination {
    ..destination,
    occupants: destination.occupants.filter(other => @bookings[other].meeting.span.overlaps(span)),
  }))

  @clipped[(id, span)] = found
  found
}

pub fn steps_to_look_through(destinations: [Destination]) -> Int {
  destinations.sum(destination => 1 + destination.occupants.size)
}

// Returns none if a pinned meeting is in the way, or the room couldn't be read for that time.
pub fn Graph.destination(
  edit self,
  booking: Booking,
  room: RoomId,
  edit survey: Survey,
  edit steps: Steps,
) -> Destination? {
  claim follows_answers(old survey, survey)

  occupants = try @occupants(room, booking.meeting.span, edit survey, edit steps)
  changes_building = booking.home is some(home) and @rooms[home].building != @rooms[room].building
  Destination { room, changes_building, occupants }
}

// A series knows many days of each room, so it only looks through them once for each span.
fn Graph.occupants(
  edit self,
  room: RoomId,
  span: Span,
  edit survey: Survey,
  edit steps: Steps,
) -> List<BookingId>? {
  claim follows_answers(old survey, survey)

  if not survey.is_series { return @look_up(room, span, edit survey, edit steps) }

  if not @looked_up.has((room, span)) {
    found = @look_up(room, span, edit survey, edit steps)
    @looked_up[(room, span)] = found
  }

  occupants = try @looked_up[(room, span)]
  steps.spend(occupants.size)
  occupants
}

fn Graph.look_up(
  edit self,
  room: RoomId,
  span: Span,
  edit survey: Survey,
  edit steps: Steps,
) -> List<BookingId>? {
  claim follows_answers(old survey, survey)

  revision = survey.revision
  answer = survey.occupants(@rooms[room].id, span)
  if survey.revision != revision { fail Outdated {} }

  // If steps ran out before the graph was found to be outdated, outdated plans would be returned.
  steps.spend(survey.steps_to_scan(@rooms[room].id))
  meetings = try answer
  if meetings.any(meeting => meeting.is_pinned) { return none }

  var occupants = Set<BookingId>()
  for meeting in meetings { occupants.add(@booking_id(Booking { meeting, home: room })) }
  occupants.keys()
}
