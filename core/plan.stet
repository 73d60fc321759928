// A plan, and the check that each one has to pass before a caller sees it. The search is free to
// be clever, since it's this check that keeps the rules.

import ./campus { Meeting, Room, Span, Time }
import ./rules { enters_safely, is_vacated_in, keeps_every_rule, leaves_safely }
import ./steps { Steps }
import ./survey { Excerpt, Survey }

// The meeting is exactly as its calendar gave it, so only its room changes.
pub data Move { meeting: Meeting, from: Room, to: Room }

pub data CalendarVersion { room: Text, version: Text }

// The moves have to be applied together, and only while each calendar still has its version.
pub data Plan {
  // Where the new meeting goes, or every date of a series.
  room: Room,
  moves: List<Move>,
  versions: List<CalendarVersion>,
}

// Returns whether a plan that puts all of `requests` in its room keeps every rule, going by what
// the survey has read. It takes for granted that they don't overlap each other.
pub fn Plan.is_safe(self, requests: [Meeting], survey: Survey, edit steps: Steps) -> Bool {
  claim if succeeds and result {
    every request in requests { keeps_every_rule(self, request, survey) }
  }

  for request in requests {
    if not @can_enter(request, @room.id, survey, edit steps) { return false }
  }

  for at, move in @moves {
    invariant every done in 0..at {
      leaves_safely(self, @moves[done].meeting, @moves[done].from.id, survey)
        and enters_safely(self, @moves[done].meeting, @moves[done].to.id, survey)
        and @is_clear(done, requests)
    }

    steps.spend(at + requests.size - 1)
    is_allowed = @can_leave(move.meeting, move.from.id, survey, edit steps)
      and @can_enter(move.meeting, move.to.id, survey, edit steps)
      and @is_clear(at, requests)
    if not is_allowed { return false }
  }

  prove every request in requests { keeps_every_rule(self, request, survey) } by {
    prove enters_safely(self, request, @room.id, survey)
  }

  true
}

// Returns whether a move keeps clear of the new meetings, and of the moves before it.
fn Plan.is_clear(self, at: Int, requests: [Meeting]) -> Bool {
  move = @moves[at]
  (move.to.id != @room.id or requests.all(request => not move.meeting.span.overlaps(request.span)))
    and every earlier in 0..at { not move.clashes_with(@moves[earlier]) }
}

fn Plan.can_leave(self, meeting: Meeting, room: Text, survey: Survey, edit steps: Steps) -> Bool {
  claim if succeeds and result { leaves_safely(self, meeting, room, survey) }

  reading = survey.readings.get(room) else return false
  steps.spend(survey.steps_to_scan(room))
  reading.excerpts.any(excerpt => excerpt.meetings.has(meeting))
    and not meeting.is_pinned
    and @depends_on(room, reading.version)
}

fn Plan.can_enter(self, meeting: Meeting, room: Text, survey: Survey, edit steps: Steps) -> Bool {
  claim if succeeds and result { enters_safely(self, meeting, room, survey) }

  suitable = survey.suitable.get(meeting) else return false
  reading = survey.readings.get(room) else return false
  steps.spend(suitable.size + survey.steps_to_scan(room))
  for excerpt in reading.excerpts {
    if not @vacates(excerpt, room, meeting.span, edit steps) { return false }
  }

  suitable.any(each_room => each_room.id == room)
    and reading.excerpts.any(excerpt => excerpt.window.covers(meeting.span))
    and @depends_on(room, reading.version)
}

// Returns whether the plan takes out every meeting that an excerpt shows in a room during `span`.
fn Plan.vacates(self, excerpt: Excerpt, room: Text, span: Span, edit steps: Steps) -> Bool {
  claim if succeeds and result {
    every time: Time {
      if span.start <= time < span.end { is_vacated_in(excerpt, self, room, time) }
    }
  }

  for other in excerpt.meetings {
    if not other.span.overlaps(span) { continue }
    steps.spend(@moves.size)
    if not @takes(other, room) { return false }
  }

  true
}

// Returns whether the plan takes a meeting out of a room.
fn Plan.takes(self, meeting: Meeting, room: Text) -> Bool {
  @moves.any(move => move.meeting == meeting and move.from.id == room)
}

fn Plan.depends_on(self, room: Text, version: Text) -> Bool {
  @versions.any(named => named.room == room and named.version == version)
}

// Returns whether two moves are of the same booking, or put two meetings in a room at once.
fn Move.clashes_with(self, other: Move) -> Bool {
  (@meeting == other.meeting and @from.id == other.from.id)
    or (@to.id == other.to.id and @meeting.span.overlaps(other.meeting.span))
}
