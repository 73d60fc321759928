// A plan, and the check that each one has to pass before a caller sees it. The search is free to
// be clever, since it's this check that keeps the rules.

import ./campus { Meeting, Room }
import ./rules { keeps_every_rule }
import ./survey { Survey }

// The meeting is exactly as its calendar gave it, so only its room changes.
pub data Move { meeting: Meeting, from: Room, to: Room }

pub data CalendarVersion { room: Text, version: Text }

// The moves have to be applied together, and only while each calendar still has its version.
pub data Plan {
  // Where the new meeting goes.
  room: Room,
  moves: List<Move>,
  versions: List<CalendarVersion>,
}

// Returns whether a plan for `request` keeps every rule, going by what the survey has read.
pub fn Plan.is_safe(self, request: Meeting, survey: Survey) -> Bool {
  claim if result { keeps_every_rule(self, request, survey) }

  @can_enter(request, @room.id, survey)
    and @moves.all(move => @can_leave(move.meeting, move.from.id, survey))
    and @moves.all(move => @can_enter(move.meeting, move.to.id, survey))
    and @moves.all(move => move.to.id != @room.id or not move.meeting.span.overlaps(request.span))
    and every i in 0..@moves.size {
      every j in 0..i { not @moves[i].clashes_with(@moves[j]) }
    }
}

// Returns about how many rooms and bookings `is_safe` looks at, for a plan that the search made.
pub fn Plan.steps_to_check(self, request: Meeting, survey: Survey) -> Int {
  move_steps = @moves.sum(
    move => survey.readings[move.from.id].meetings.size
      + steps_to_enter(move.meeting, move.to.id, survey)
  )
  steps_to_enter(request, @room.id, survey) + move_steps + @moves.size * @moves.size
}

fn steps_to_enter(meeting: Meeting, room: Text, survey: Survey) -> Int {
  survey.suitable[meeting].size + survey.readings[room].meetings.size
}

fn Plan.can_leave(self, meeting: Meeting, room: Text, survey: Survey) -> Bool {
  reading = survey.readings.get(room) else return false
  reading.meetings.has(meeting) and not meeting.is_pinned and @depends_on(room, reading.version)
}

fn Plan.can_enter(self, meeting: Meeting, room: Text, survey: Survey) -> Bool {
  suitable = survey.suitable.get(meeting) else return false
  reading = survey.readings.get(room) else return false
  suitable.any(each_room => each_room.id == room)
    and reading.window.covers(meeting.span)
    and reading.meetings.all(other => not other.span.overlaps(meeting.span) or @takes(other, room))
    and @depends_on(room, reading.version)
}

// Returns whether the plan takes a meeting out of a room.
fn Plan.takes(self, meeting: Meeting, room: Text) -> Bool {
  @moves.any(move => move.meeting == meeting and move.from.id == room)
}

fn Plan.depends_on(self, room: Text, version: Text) -> Bool {
  @versions.any(named => named.room == room and named.version == version)
}

// Returns whether two moves are of the same booking, or put two meetings in a room at once.
fn Move.clashes_with(self, other: Move) -> Bool {
  (@meeting == other.meeting and @from.id == other.from.id)
    or (@to.id == other.to.id and @meeting.span.overlaps(other.meeting.span))
}
