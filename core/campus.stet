// What the booking service knows, and the callbacks through which the library asks for it.

// Nanoseconds since Go's zero time. It's this wide so that any time in Go fits with no rounding,
// which could hide an overlap or make one up.
pub type Time = i128

// The time from `start` up to `end`. It leaves out `end`, so meetings can be back to back.
pub data Span { start: Time, end: Time }

pub fn Span.is_empty(self) -> Bool { @end <= @start }

pub fn Span.length(self) -> Time { @end - @start }

pub fn Span.has(self, time: Time) -> Bool { @start <= time < @end }

pub fn Span.overlaps(self, other: Span) -> Bool { @start < other.end and other.start < @end }

pub fn Span.covers(self, other: Span) -> Bool { @start <= other.start and other.end <= @end }

// Returns the shortest span that covers both.
pub fn Span.joined(self, other: Span) -> Span {
  Span { start: min(@start, other.start), end: max(@end, other.end) }
}

pub const all_time = Span { start: Time.min_value(), end: Time.max_value() }

// Returns the pieces that a span falls into if it's cut at these times, which are in order.
pub fn Span.cut_at(self, cuts: [Time]) -> List<Span> {
  edges = [@start] + cuts + [@end]
  List.filled_by(cuts.size + 1, at => Span { start: edges[at], end: edges[at + 1] })
}

pub data Room { id: Text, building: Text }

pub data Meeting { id: Text, span: Span, is_pinned: Bool = false }

// A room's meetings. The version is opaque, and has to differ whenever the meetings do.
pub data Calendar {
  version: Text,
  meetings: List<Meeting>,
  // The service answered, but with text that isn't UTF-8, so the other fields say nothing.
  is_garbled: Bool = false,
}

// A number that the service chooses for a search. Each callback gets it back, so that searches can
// run side by side.
pub type Caller = u64

pub port Campus {
  // Returns the rooms that suit a meeting, busy or not, or none if the service can't say.
  suitable_rooms(caller: Caller, meeting: Meeting) -> List<Room>?

  // Returns at least the meetings in a room that overlap `window`, each with its whole span, or
  // none if the calendar can't be read.
  calendar(caller: Caller, room: Str, window: Span) -> Calendar?

  // Returns true once the service no longer wants an answer.
  is_canceled(caller: Caller) -> Bool
}

pub data Canceled {}

pub fn stop_if_canceled(caller: Caller) {
  if Campus.is_canceled(caller) { fail Canceled {} }
}
