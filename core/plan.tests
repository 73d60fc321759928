import ./campus { Campus }
import ./fake_campus { FakeCampus, meeting, pinned, room, span }
import ./steps { OutOfSteps }

const request = meeting("new", 9, 11)
const talk = meeting("talk", 9, 10)
const seminar = meeting("seminar", 9, 11)
const exam = pinned("exam", 9, 11)
const late = meeting("late", 11, 13)

fn small_campus() -> FakeCampus {
  var campus = FakeCampus { unreadable: ["x1"] }
  campus.suit("new", "a1 a2 a3 a4 b1 x1")
  campus.book("a1", talk, suits: "a1 a2 b1 b2 x1")
  campus.book("a2", seminar, suits: "a1 b1 b2")
  campus.book("a3", exam, suits: "b1")
  campus.book("a4", late, suits: "b1")
  campus
}

with Campus = small_campus()

// Returns a survey of the whole campus from 9 to 12.
fn morning() -> Survey {
  var survey = Survey.new(0, span(9, 12))
  for id in ["a1", "a2", "a3", "a4", "b1", "b2", "b3", "x1"] {
    _ = survey.occupants(id, span(9, 12))
  }

  for each_meeting in [request, talk, seminar, exam, late] {
    _ = survey.suitable_rooms(each_meeting)
  }

  survey
}

// Returns a plan that names the current version of each room that it touches.
fn plan(target: Str, moves: [(Meeting, Str, Str)]) -> Plan {
  var ids = Set<Text>()
  ids.add(target)
  for (_, from, to) in moves {
    ids.add(from)
    ids.add(to)
  }

  Plan {
    room: room(target),
    moves: moves.map(((moved, from, to)) => Move {
      meeting: moved,
      from: room(from),
      to: room(to),
    }),
    versions: ids.map(id => CalendarVersion { room: id, version: "{id}.0" }),
  }
}

fn passes(proposed: Plan, max_steps: Int = 1000) -> Bool {
  var steps = Steps.new(0, max_steps)
  proposed.is_safe([request], morning(), edit steps)
}

test "a free room, a move and a chain all pass" {
  expect passes(plan("b1", []))
  expect passes(plan("a1", [(talk, "a1", "b1")]))
  expect passes(plan("a1", [(talk, "a1", "a2"), (seminar, "a2", "b1")]))
}

test "a changed time is refused" {
  var survey = morning(), steps = Steps.new(0, 1000)
  shifted = meeting("talk", 11, 12)
  _ = survey.suitable_rooms(shifted)
  expect not plan("b1", [(shifted, "a1", "b2")]).is_safe([request], survey, edit steps)
}

test "moving a pinned meeting is refused" { expect not passes(plan("a3", [(exam, "a3", "b1")])) }

test "a double booking is refused" {
  expect not passes(plan("a1", []))
  expect not passes(plan("a1", [(talk, "a1", "a2")]))
  expect not passes(plan("a1", [(talk, "a1", "a1")]))
  expect not passes(plan("a1", [(talk, "a1", "b1"), (seminar, "a2", "b1")]))
}

// Returns whether a plan passes for a series, whose dates suit the same rooms as `request`.
fn passes_for(dates: [Meeting], proposed: Plan) -> Bool {
  var survey = morning(), steps = Steps.new(0, 1000)
  for date in dates { _ = survey.suitable_rooms(date) }
  proposed.is_safe(dates, survey, edit steps)
}

test "each date of a series needs the room to be suitable, read and free" {
  Campus.suit("elsewhere", "b1")
  other = each(meeting("elsewhere", 11, 12), meeting("new", 12, 13), meeting("new", 9, 10))
  fine = meeting("new", 10, 11)
  expect passes_for([fine, meeting("new", 11, 12)], plan("a1", []))
  expect not passes_for([fine, other], plan("a1", []))
  expect not passes_for([other, fine], plan("a1", []))
}

test "a move into a series' room has to keep clear of every date" {
  Campus.suit("talk", "b1")
  (early, middle, last) = (meeting("new", 9, 10), meeting("new", 10, 11), meeting("new", 11, 12))
  proposed = plan("b1", [(talk, "a1", "b1")])
  expect passes_for([middle, last], proposed)
  expect not passes_for([early, last], proposed) and not passes_for([last, early], proposed)
}

test "moving a meeting twice is refused" {
  expect not passes(plan("a1", [(talk, "a1", "b1"), (talk, "a1", "b2")]))
}

test "an unsuitable room is refused" {
  expect not passes(plan("b2", []))
  expect not passes(plan("a1", [(talk, "a1", "b3")]))
}

test "a calendar that wasn't read, or not for long enough, is refused" {
  expect not passes(plan("x1", []))
  expect not passes(plan("a1", [(talk, "a1", "x1")]))
  expect not passes(plan("a1", [(talk, "a1", "b2"), (late, "a4", "b1")]))
}

test "a meeting's time has to be in one read, which needn't be the first or the last" {
  // b1 refuses the survey's window, so it's read for just the times that are asked about.
  Campus.longest_reads["b1"] = 24
  var survey = Survey.new(0, span(0, 48)), steps = Steps.new(0, 1000)
  _ = survey.suitable_rooms(request)
  for hour in [8, 10] { _ = survey.occupants("b1", span(hour, hour + 2)) }
  expect not plan("b1", []).is_safe([request], survey, edit steps)

  for hour in [9, 20] { _ = survey.occupants("b1", span(hour, hour + 2)) }
  expect plan("b1", []).is_safe([request], survey, edit steps)
}

test "a missing or wrong version is refused" {
  var proposed = plan("b1", [(talk, "a1", "b2")])
  expect passes(proposed)

  at = each(0..3)
  if each(true, false) {
    _ = proposed.versions.remove(at)
  } else {
    proposed.versions[at].version = "other"
  }

  expect not passes(proposed)
}

test "a meeting that's listed many times costs steps each time that it's looked for" {
  for _ in 0..1000 { Campus.book("a1", talk, suits: "a2") }

  // The calendar is looked through twice, and both moves are looked at for each entry.
  chain = plan("a1", [(seminar, "a2", "b1"), (talk, "a1", "a2")])
  expect passes(chain, 4000) fails OutOfSteps {}
  expect passes(chain, 4100)
}
