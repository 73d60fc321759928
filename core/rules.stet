// The rules of NOTES.md, as terms for claims. They're written apart from the check in plan.stet,
// and share no helper with it, so that one slip can't change both.

import ./campus { Campus, Meeting, Span, Time }
import ./plan { Plan }
import ./survey { Excerpt, Survey }

pub spec fn keeps_every_rule(plan: Plan, request: Meeting, survey: Survey) -> Bool {
  keeps_times(plan, survey)
    and leaves_pinned_meetings(plan)
    and moves_nothing_twice(plan)
    and never_double_books(plan, request, survey)
    and only_uses_suitable_rooms(plan, request, survey)
    and only_uses_time_that_was_read(plan, request, survey)
    and names_its_versions(plan, survey)
}

// Whatever is preferred, nobody is moved for a plan while one that moves fewer is listed after it.
pub spec fn puts_fewer_moves_first(plans: [Plan]) -> Bool {
  every i, a in plans {
    every j, b in plans { a.moves.size >= b.moves.size or i < j }
  }
}

// Each date of a series has a length, and no two of them overlap.
pub spec fn are_apart(dates: [Meeting]) -> Bool {
  every i, a in dates {
    a.span.start < a.span.end and every j, b in dates {
      i == j or a.span.end <= b.span.start or b.span.end <= a.span.start
    }
  }
}

// Each meeting that moves is in its old room's calendar, with the same times and the same pin.
spec fn keeps_times(plan: Plan, survey: Survey) -> Bool {
  every move in plan.moves { is_booked(move.meeting, move.from.id, survey) }
}

spec fn is_booked(meeting: Meeting, room: Text, survey: Survey) -> Bool {
  survey.readings.get(room) is some(reading)
    and any excerpt in reading.excerpts { excerpt.meetings.has(meeting) }
}

pub spec fn leaves_pinned_meetings(plan: Plan) -> Bool {
  every move in plan.moves { not move.meeting.is_pinned }
}

spec fn moves_nothing_twice(plan: Plan) -> Bool {
  every i, a in plan.moves {
    every j, b in plan.moves { i == j or a.meeting != b.meeting or a.from.id != b.from.id }
  }
}

// Whenever the plan puts a meeting in a room, nobody else arrives there, and nobody stays there.
spec fn never_double_books(plan: Plan, request: Meeting, survey: Survey) -> Bool {
  every time: Time {
    (if is_during(time, request.span) {
      is_vacated(plan, plan.room.id, time, survey) and every move in plan.moves {
        move.to.id != plan.room.id or not is_during(time, move.meeting.span)
      }
    })
      and every i, move in plan.moves {
        if is_during(time, move.meeting.span) {
          is_vacated(plan, move.to.id, time, survey) and every j, other in plan.moves {
            i == j or other.to.id != move.to.id or not is_during(time, other.meeting.span)
          }
        }
      }
  }
}

spec fn is_during(time: Time, span: Span) -> Bool { span.start <= time < span.end }

spec fn is_vacated(plan: Plan, room: Text, time: Time, survey: Survey) -> Bool {
  survey.readings.get(room) is some(reading)
    and every excerpt in reading.excerpts { is_vacated_in(excerpt, plan, room, time) }
}

pub spec fn is_vacated_in(excerpt: Excerpt, plan: Plan, room: Text, time: Time) -> Bool {
  every booked in excerpt.meetings {
    not is_during(time, booked.span)
      or any move in plan.moves { move.from.id == room and move.meeting == booked }
  }
}

spec fn only_uses_suitable_rooms(plan: Plan, request: Meeting, survey: Survey) -> Bool {
  suits(plan.room.id, request, survey)
    and every move in plan.moves { suits(move.to.id, move.meeting, survey) }
}

spec fn suits(id: Text, meeting: Meeting, survey: Survey) -> Bool {
  survey.suitable.get(meeting) is some(rooms) and any room in rooms { room.id == id }
}

spec fn only_uses_time_that_was_read(plan: Plan, request: Meeting, survey: Survey) -> Bool {
  was_read(plan.room.id, request.span, survey)
    and every move in plan.moves { was_read(move.to.id, move.meeting.span, survey) }
}

spec fn was_read(room: Text, span: Span, survey: Survey) -> Bool {
  survey.readings.get(room) is some(reading) and any excerpt in reading.excerpts {
    excerpt.window.start <= span.start and span.end <= excerpt.window.end
  }
}

spec fn names_its_versions(plan: Plan, survey: Survey) -> Bool {
  names_version(plan, plan.room.id, survey) and every move in plan.moves {
    names_version(plan, move.from.id, survey) and names_version(plan, move.to.id, survey)
  }
}

spec fn names_version(plan: Plan, room: Text, survey: Survey) -> Bool {
  survey.readings.get(room) is some(reading)
    and any named in plan.versions { named.room == room and named.version == reading.version }
}

// These two are what the rules ask of one move's two ends. They're only steps in the check's proof.
pub spec fn leaves_safely(plan: Plan, meeting: Meeting, room: Text, survey: Survey) -> Bool {
  is_booked(meeting, room, survey) and not meeting.is_pinned and names_version(plan, room, survey)
}

pub spec fn enters_safely(plan: Plan, meeting: Meeting, room: Text, survey: Survey) -> Bool {
  suits(room, meeting, survey)
    and was_read(room, meeting.span, survey)
    and names_version(plan, room, survey)
    and every time: Time {
      if is_during(time, meeting.span) { is_vacated(plan, room, time, survey) }
    }
}

// This one leaves the survey out. A plan only puts a meeting in a room if one good read of the room
// covered all of its time, and it names the version that every good read of each room gave.
pub spec fn rests_on_good_reads(plan: Plan, request: Meeting) -> Bool {
  had_good_read(plan.room.id, request.span)
    and names_every_answer(plan, plan.room.id)
    and every move in plan.moves {
      had_good_read(move.to.id, move.meeting.span)
        and names_every_answer(plan, move.from.id)
        and names_every_answer(plan, move.to.id)
    }
}

spec fn had_good_read(room: Text, span: Span) -> Bool {
  any Campus.calendar(_, asked, window) returned some(_) {
    asked == room and window.start <= span.start and span.end <= window.end
  }
}

spec fn names_every_answer(plan: Plan, room: Text) -> Bool {
  (any Campus.calendar(_, asked, _) returned some(_) { asked == room })
    and every Campus.calendar(_, asked, _) returned answer {
      if asked == room and answer is some(calendar) {
        not calendar.is_garbled and any named in plan.versions {
          named.room == room and named.version == calendar.version
        }
      }
    }
}
