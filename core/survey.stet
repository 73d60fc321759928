// Asks the service about rooms and calendars as a search needs them, and remembers the answers.

import ./answers { follows_answers }
import ./campus { Calendar, Caller, Campus, Meeting, Room, Span, stop_if_canceled }

// Something that a search couldn't find out. It may have missed plans because of it.
pub type Gap =
  // The service couldn't read this room's calendar for some time. Its other reads still count.
  | unreadable_calendar(Text)
  // This room's calendar is garbled, or has a meeting that doesn't end after it starts.
  | malformed_calendar(Text)
  // This room's calendar changed between two reads.
  | changed_calendar(Text)
  // The service couldn't say which rooms suit this meeting.
  | unknown_rooms(Meeting)
  // The search used up its `max_steps`.
  | out_of_steps

// A room's calendar as it was read. It says nothing about the time outside `window`.
pub data Reading { window: Span, version: Text, meetings: List<Meeting> }

pub type Survey {
  pub readonly caller: Caller,
  // Covers every span that the search has asked about. Calendars are read for all of it, which
  // saves reading a room again for each meeting that might go there.
  window: Span,
  // The calendars that can be relied on, by room.
  pub readonly readings: Map<Text, Reading> = Map(),
  // The rooms whose calendars are malformed or have changed. They aren't asked about again.
  pub readonly set_aside: Set<Text> = Set(),
  // Nor are the rooms that are down, but those keep their readings.
  down: Set<Text> = Set(),
  pub readonly suitable: Map<Meeting, List<Room>> = Map(),
  pub readonly gaps: List<Gap> = [],
}
  claim every room in @set_aside { not @readings.has(room) }
  claim every pub method { follows_answers(old self, self) }

pub fn Survey.new(caller: Caller, window: Span) -> Survey { Survey { caller, window } }

// Returns the rooms that suit a meeting. There are none if the service couldn't say.
pub fn Survey.suitable_rooms(edit self, meeting: Meeting) -> List<Room> {
  // A room only comes to suit a meeting because the service said so.
  claim every other: Meeting {
    @suitable.get(other) == (old @suitable).get(other)
      or (last Campus.suitable_rooms(_, asked) returned said
        and asked == other
        and @suitable.get(other) == (said else []))
  }

  if @suitable.get(meeting) is some(rooms) { return rooms }

  stop_if_canceled(@caller)
  answer = Campus.suitable_rooms(@caller, meeting)
  if answer is none { @gaps.push(:unknown_rooms(meeting)) }
  @suitable[meeting] = answer else []
  @suitable[meeting]
}

// Returns the meetings that are in a room during `span`, or none if that isn't known.
pub fn Survey.occupants(edit self, room: Str, span: Span) -> List<Meeting>? {
  if @set_aside.has(room) { return none }

  is_known = @readings.get(room) is some(earlier) and earlier.window.covers(span)
  if not is_known and not @down.has(room) {
    stop_if_canceled(@caller)
    @window = @window.joined(span)
    @read_calendar(room)
  }

  reading = try @readings.get(room)
  if not reading.window.covers(span) { return none }
  reading.meetings.filter(meeting => meeting.span.overlaps(span))
}

// Replaces a room's reading with one of the whole window. An error leaves the reading as it was.
fn Survey.read_calendar(edit self, room: Str) {
  proved require not @set_aside.has(room)

  // A reading is only ever what the service has just said of that room, with nothing left out.
  claim if @readings.get(room) is some(reading) and (old @readings).get(room) != reading {
    last Campus.calendar(_, asked, window) returned some(answer)
      and asked == room
      and window == reading.window
      and answer.version == reading.version
      and reading.meetings == answer.meetings.filter(
        meeting => meeting.span.start < window.end and window.start < meeting.span.end
      )
  }

  claim every other: Text {
    other == room or @readings.get(other) == (old @readings).get(other)
  }

  calendar = Campus.calendar(@caller, room, @window) else {
    @down.add(room)
    @gaps.push(:unreadable_calendar(room))
    return
  }

  if calendar.is_garbled or calendar.meetings.any(meeting => meeting.span.is_empty()) {
    return @set_room_aside(room, :malformed_calendar(room))
  }

  if @readings.get(room) is some(earlier) and not earlier.agrees_with(calendar) {
    return @set_room_aside(room, :changed_calendar(room))
  }

  meetings = calendar.meetings.filter(meeting => meeting.span.overlaps(@window))
  @readings[room] = Reading { window: @window, version: calendar.version, meetings }
}

fn Survey.set_room_aside(edit self, room: Str, take why: Gap) {
  @readings.swap_remove(room)
  @set_aside.add(room)
  @gaps.push(why)
}

// The meetings are compared too, in case the service changed one and not the version.
fn Reading.agrees_with(self, later: Calendar) -> Bool {
  in_window = later.meetings.filter(meeting => meeting.span.overlaps(@window))
  later.version == @version and Set.of(in_window) == Set.of(@meetings)
}
