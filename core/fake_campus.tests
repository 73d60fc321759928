// A booking service for tests. A room's building is the first letter of its ID, and times are
// hours.

import ./campus { Calendar, Caller, Campus, Meeting, Room, Span }

pub const nanos_per_hour = 3_600_000_000_000

pub data Booking { room: Text, meeting: Meeting }

// A question about a calendar.
pub data Read { room: Text, window: Span, is_good: Bool }

// Returns whether it's a good read of this room, for all of this time.
pub fn Read.covers(self, room: Str, time: Span) -> Bool {
  @is_good and @room == room and @window.start <= time.start and time.end <= @window.end
}

pub data FakeCampus {
  bookings: List<Booking> = [],
  // The rooms that suit each meeting, by its ID. The service fails for one that isn't here.
  suitable: Map<Text, List<Text>> = Map(),
  // These come first, so that meetings which share an ID can need different rooms.
  suitable_by_meeting: Map<Meeting, List<Text>> = Map(),
  unreadable: List<Text> = [],
  // These reads fail too, whichever room they're of. The first read is 1.
  failing_reads: List<Int> = [],
  // The most hours that each of these rooms can be read for.
  longest_reads: Map<Text, Int> = Map(),
  // These rooms have a new version each time that they're read.
  changing: List<Text> = [],
  // A read also returns the meetings that are within this many hours of what was asked for.
  extra_hours: Int = 0,
  // If this is set, every other read lists the meetings backward, and each of them twice.
  is_untidy: Bool = false,
  read_count: Int = 0,
  reads: List<Read> = [],
}

pub fn span(start: Int, end: Int) -> Span {
  Span { start: start * nanos_per_hour, end: end * nanos_per_hour }
}

pub fn lasts_over(time: Span, hours: Int) -> Bool { time.end - time.start > hours * nanos_per_hour }

pub fn meeting(id: Str, start: Int, end: Int) -> Meeting { Meeting { id, span: span(start, end) } }

pub fn pinned(id: Str, start: Int, end: Int) -> Meeting {
  Meeting { id, span: span(start, end), is_pinned: true }
}

// "a1" is in building a, and "a1@b" is the same room, said to be in building b.
pub fn room(name: Str) -> Room {
  (id, building) = name.cut('@')
  Room { id, building: building else id.first_bytes(1) }
}

// Says which rooms suit a meeting, as in "a1 b2".
pub fn FakeCampus.suit(edit self, id: Str, rooms: Str) {
  @suitable[id] = rooms.words().map(word => "{word}")
}

pub fn FakeCampus.book(edit self, room_id: Str, booked: Meeting, suits: Str = "") {
  @bookings.push(Booking { room: room_id, meeting: booked })
  @suit(booked.id, suits)
}

pub fn FakeCampus.rooms_for(self, asked: Meeting) -> List<Text>? {
  @suitable_by_meeting.get(asked) else @suitable.get(asked.id)
}

pub FakeCampus is Campus {
  fn suitable_rooms(self, _caller: Caller, asked: Meeting) -> List<Room>? {
    ids = try @rooms_for(asked)
    ids.map(id => room(id))
  }

  fn calendar(edit self, _caller: Caller, room_id: Str, window: Span) -> Calendar? {
    @read_count += 1
    is_good = not @unreadable.any(id => id == room_id)
      and not @failing_reads.has(@read_count)
      and not (@longest_reads.get(room_id) is some(most) and lasts_over(window, most))
    @reads.push(Read { room: room_id, window, is_good })
    if not is_good { return none }

    revision = if @changing.any(id => id == room_id) { @read_count } else { 0 }
    extra = @extra_hours * nanos_per_hour
    (start, end) = (window.start - extra, window.end + extra)
    var meetings = @bookings
      .filter(booking => booking.room == room_id)
      .map(booking => booking.meeting)
      .filter(booked => booked.span.start < end and start < booked.span.end)
    if @is_untidy and @read_count % 2 == 0 { meetings = (meetings + meetings).reversed() }
    Calendar { version: "{room_id}.{revision}", meetings }
  }

  fn is_canceled(self, _caller: Caller) -> Bool { false }
}
