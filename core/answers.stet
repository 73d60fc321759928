// Terms for claiming that a survey holds what the service said. Each is about the callbacks that
// were made during one call of the function whose claim uses it.

import ./campus { Caller, Campus, Meeting, Room }
import ./survey { Excerpt, Gap, Survey }

// All that the survey holds is an answer of the service's, and it holds nothing of a room for which
// any read was garbled or gave another version.
pub spec fn holds_only_answers(survey: Survey, caller: Caller) -> Bool {
  (every room, reading in survey.readings {
    every excerpt in reading.excerpts { was_given_excerpt(caller, room, excerpt) }
  })
    and (every meeting, rooms in survey.suitable { was_given_rooms(caller, meeting, rooms) })
    and every Campus.calendar(_, room, _) returned answer {
      if answer is some(calendar) and survey.readings.get(room) is some(reading) {
        not calendar.is_garbled and calendar.version == reading.version
      }
    }
}

// The same for one part of a search, which also keeps its gaps. Each function that can change the
// survey claims this, which is how `find_plans` comes to know `holds_only_answers`.
pub spec fn follows_answers(before: Survey, now: Survey) -> Bool {
  now.caller == before.caller
    and adds_only_answers(before, now)
    and doubts_bad_reads(before, now)
    and before.gaps.is_prefix_of(now.gaps)
    and reports_failures(now.gaps)
}

spec fn adds_only_answers(before: Survey, now: Survey) -> Bool {
  (every room, reading in now.readings {
    every excerpt in reading.excerpts {
      has_excerpt(before, room, excerpt) or was_given_excerpt(now.caller, room, excerpt)
    }
  })
    and every meeting, rooms in now.suitable {
      before.suitable.get(meeting) == rooms or was_given_rooms(now.caller, meeting, rooms)
    }
}

spec fn has_excerpt(survey: Survey, room: Text, excerpt: Excerpt) -> Bool {
  survey.readings.get(room) is some(reading) and reading.excerpts.has(excerpt)
}

// A room is set aside for good, unless every answer about it has given the same version.
spec fn doubts_bad_reads(before: Survey, now: Survey) -> Bool {
  (every room in before.set_aside { now.set_aside.has(room) })
    and (every room, earlier in before.readings {
      now.set_aside.has(room) or has_version(now, room, earlier.version)
    })
    and every Campus.calendar(_, room, _) returned answer {
      if answer is some(calendar) and not now.set_aside.has(room) {
        not calendar.is_garbled and has_version(now, room, calendar.version)
      }
    }
}

spec fn has_version(survey: Survey, room: Str, version: Text) -> Bool {
  survey.readings.get(room) is some(reading) and reading.version == version
}

// The excerpt is one answer about this room, with no meeting in the time asked about left out.
spec fn was_given_excerpt(caller: Caller, room: Text, excerpt: Excerpt) -> Bool {
  any Campus.calendar(asker, asked, window) returned some(answer) {
    asker == caller
      and asked == room
      and window == excerpt.window
      and excerpt.meetings == answer.meetings.filter(
        meeting => meeting.span.start < window.end and window.start < meeting.span.end
      )
  }
}

// These are the rooms that the service listed for this meeting, or none if it couldn't say.
spec fn was_given_rooms(caller: Caller, meeting: Meeting, rooms: List<Room>) -> Bool {
  any Campus.suitable_rooms(asker, asked) returned answer {
    asker == caller and asked == meeting and rooms == (answer else [])
  }
}

// Each question that the service couldn't answer is among the gaps.
pub spec fn reports_failures(gaps: [Gap]) -> Bool {
  (every Campus.calendar(_, room, _) returned answer {
    answer is not none or any gap in gaps { gap is :unreadable_calendar(unread) and unread == room }
  })
    and every Campus.suitable_rooms(_, meeting) returned answer {
      answer is not none
        or any gap in gaps { gap is :unknown_rooms(unknown) and unknown == meeting }
    }
}
