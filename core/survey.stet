// Asks the service about rooms and calendars as a search needs them, and remembers the answers.

import ./answers { follows_answers }
import ./campus { Calendar, Caller, Campus, Meeting, Room, Span, stop_if_canceled }

// An error for a read of up to this long, which is 24 hours, means that the room is down. One for a
// longer read may only mean that the service won't read so much.
const longest_ordinary_read = 24 * 60 * 60 * 1_000_000_000

// Something that a search couldn't find out. It may have missed plans because of it.
pub type Gap =
  // The service couldn't read this room's calendar for some time. Its other reads still count.
  | unreadable_calendar(Text)
  // This room's calendar is garbled, or has a meeting that doesn't end after it starts.
  | malformed_calendar(Text)
  // This room's calendar changed between two reads.
  | changed_calendar(Text)
  // The service couldn't say which rooms suit this meeting.
  | unknown_rooms(Meeting)
  // The search used up its `max_steps`.
  | out_of_steps

// What one good read showed of a room. It says nothing about the time outside `window`.
pub data Excerpt { window: Span, meetings: List<Meeting> }

// A room's calendar as it was read. An excerpt is dropped once a later one covers it.
pub data Reading { version: Text, excerpts: List<Excerpt> }

pub type Survey {
  pub readonly caller: Caller,
  // One for each new meeting. It grows to cover the spans that the search asks about, unless that
  // read fails. Calendars are read for all of it, which saves reading a room again for each meeting
  // that might go there.
  windows: List<Span>,
  // A series' windows don't grow past an ordinary read, or they'd soon cover the whole term.
  pub readonly is_series: Bool,
  // The calendars that can be relied on, by room.
  pub readonly readings: Map<Text, Reading> = Map(),
  // The rooms whose calendars are malformed or have changed. They aren't asked about again.
  pub readonly set_aside: Set<Text> = Set(),
  // Nor are the rooms that are down, but those keep their readings.
  down: Set<Text> = Set(),
  // Each room that has had an error, with the windows that failed and that no good read covers.
  failures: Map<Text, List<Span>> = Map(),
  // Goes up when something that `occupants` may have said no longer holds.
  pub readonly revision: Int = 0,
  pub readonly suitable: Map<Meeting, List<Room>> = Map(),
  pub readonly gaps: List<Gap> = [],
}
  claim every room in @set_aside { not @readings.has(room) }
  claim every room, _ in @failures {
    any gap in @gaps { gap is :unreadable_calendar(unread) and unread == room }
  }
  claim every pub method { follows_answers(old self, self) }

pub fn Survey.new(caller: Caller, window: Span) -> Survey {
  Survey { caller, windows: [window], is_series: false }
}

pub fn Survey.for_series(caller: Caller, dates: [Meeting]) -> Survey {
  Survey { caller, windows: dates.map(date => date.span), is_series: true }
}

// Returns the rooms that suit a meeting. There are none if the service couldn't say.
pub fn Survey.suitable_rooms(edit self, meeting: Meeting) -> List<Room> {
  // A room only comes to suit a meeting because the service said so.
  claim every other: Meeting {
    @suitable.get(other) == (old @suitable).get(other)
      or (last Campus.suitable_rooms(_, asked) returned said
        and asked == other
        and @suitable.get(other) == (said else []))
  }

  if @suitable.get(meeting) is some(rooms) { return rooms }

  stop_if_canceled(@caller)
  answer = Campus.suitable_rooms(@caller, meeting)
  if answer is none { @gaps.push(:unknown_rooms(meeting)) }
  @suitable[meeting] = answer else []
  @suitable[meeting]
}

// Returns the meetings that are in a room during `span`, or none if that isn't known.
pub fn Survey.occupants(edit self, room: Str, span: Span) -> List<Meeting>? {
  if @set_aside.has(room) { return none }

  if @excerpt(room, span) is none { @ask_about(room, span) }
  excerpt = try @excerpt(room, span)
  excerpt.during(span)
}

// Returns how many steps it takes to look through what's known of a room.
pub fn Survey.steps_to_scan(self, room: Str) -> Int {
  failure_count = @failures.get(room)?.size else 0
  reading = @readings.get(room) else return failure_count
  failure_count + reading.excerpts.sum(excerpt => 1 + excerpt.meetings.size) - 1
}

// Returns a good read of a room that covered all of `span`.
fn Survey.excerpt(self, room: Str, span: Span) -> read Excerpt? {
  reading = try @readings.get(room)
  reading.excerpts.first_where(excerpt => excerpt.window.covers(span))
}

// Reads a room for a window and `span` together. If that fails or is likely to, it reads just
// `span`, so that no meeting loses a room because of another's time.
fn Survey.ask_about(edit self, room: Str, span: Span) {
  proved require not @set_aside.has(room)
  claim follows_answers(old self, self)

  if @window_for(span) is some(at) {
    wide = @windows[at].joined(span)
    if @may_ask(room, failed => wide.covers(failed)) and @read_calendar(room, wide) {
      @windows[at] = wide
      return
    }
  }

  if @may_ask(room, failed => failed == span) { _ = @read_calendar(room, span) }
}

// Returns the position of the window that would be shortest if it covered `span`, if it may grow
// so.
fn Survey.window_for(self, span: Span) -> Int? {
  at = try @windows.find_min_by(window => window.joined(span).length())
  if @is_series and @windows[at].joined(span).length() > longest_ordinary_read { return none }
  at
}

// Returns whether a room is up, and none of its failed windows rules the question out.
fn Survey.may_ask(self, room: Str, rules_out: fn(Span) -> Bool) -> Bool {
  not @down.has(room) and not (@failures.get(room) is some(windows) and windows.any(rules_out))
}

// Adds a window to a room's reading, and returns whether the service answered. An error leaves the
// reading as it was.
fn Survey.read_calendar(edit self, room: Str, window: Span) -> Bool {
  proved require not @set_aside.has(room)
  claim follows_answers(old self, self)

  // An error takes nothing away from what was read before.
  claim if Campus.calendar returned none {
    @readings == old @readings and @set_aside == old @set_aside
  }

  // A new excerpt is only ever what the service has just said of that room, with nothing left out.
  claim if @readings.get(room) is some(reading) {
    every excerpt in reading.excerpts {
      ((old @readings).get(room) is some(earlier) and earlier.excerpts.has(excerpt))
        or (last Campus.calendar(_, asked, asked_window) returned some(answer)
          and asked == room
          and asked_window == excerpt.window
          and answer.version == reading.version
          and excerpt.meetings == answer.meetings.filter(
            meeting => meeting.span.start < window.end and window.start < meeting.span.end
          ))
    }
  }

  claim every other: Text {
    other == room or @readings.get(other) == (old @readings).get(other)
  }

  stop_if_canceled(@caller)
  calendar = Campus.calendar(@caller, room, window) else {
    @note_failure(room, window)
    return false
  }

  meetings = calendar.meetings.filter(meeting => meeting.span.overlaps(window))
  latest = Excerpt { window, meetings }
  if calendar.is_garbled or calendar.meetings.any(meeting => meeting.span.is_empty()) {
    @set_room_aside(room, :malformed_calendar(room))
  } else if @readings.get(room) is some(earlier)
      and not earlier.agrees_with(calendar.version, latest) {
    @set_room_aside(room, :changed_calendar(room))
  } else {
    @keep(room, calendar.version, latest)
  }

  true
}

fn Survey.note_failure(edit self, room: Str, window: Span) {
  if not @failures.has(room) { @gaps.push(:unreadable_calendar(room)) }
  @failures.get_or_insert(room, []).push(window)
  if window.length() <= longest_ordinary_read { @down.add(room) }
}

fn Survey.keep(edit self, room: Str, version: Str, take latest: Excerpt) {
  proved require not @set_aside.has(room)

  // A meeting whose own time failed may be able to go there after all.
  if edit @failures.get(room) is some(windows)
      and windows.any(failed => latest.window.covers(failed)) {
    windows.retain(failed => not latest.window.covers(failed))
    @revision += 1
  }

  edit reading = @readings.get_or_insert(room, Reading { version, excerpts: [] })
  reading.excerpts.retain(excerpt => not latest.window.covers(excerpt.window))
  reading.excerpts.push(latest)
}

fn Survey.set_room_aside(edit self, room: Str, take why: Gap) {
  if @readings.swap_remove(room) is not none { @revision += 1 }
  @set_aside.add(room)
  @gaps.push(why)
}

// The meetings are compared too, in case the service changed one and not the version. One that
// overlaps two windows has to be in both excerpts, even if the windows are apart.
fn Reading.agrees_with(self, version: Str, later: Excerpt) -> Bool {
  version == @version
    and @excerpts.all(
      earlier => Set.of(earlier.during(later.window)) == Set.of(later.during(earlier.window))
    )
}

fn Excerpt.during(self, span: Span) -> List<Meeting> {
  @meetings.filter(meeting => meeting.span.overlaps(span))
}
