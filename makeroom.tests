import ./core/campus { Campus }
import ./core/fake_campus { FakeCampus, meeting, pinned }

with Campus = FakeCampus {}

const request = meeting("new", 9, 10)

// Describes each plan as the new meeting's room and then the moves, as in "a1 talk>b1".
fn described(outcome: Outcome) -> List<Text> {
  outcome.plans.map(
    plan => plan.room.id + plan.moves.map(move => " {move.meeting.id}>{move.to.id}").join("")
  )
}

fn plans(options: Options = Options {}) -> List<Text> { described(find_plans(0, request, options)) }

// Returns IDs such as "b0 b1 b2".
fn numbered_rooms(building: Str, count: Size) -> Text {
  List.filled_by(count, number => "{building}{number}").join(" ")
}

test "a free room comes first, then a move in the building, and then a move out of it" {
  Campus.suit("new", "a1 c1")
  Campus.book("a1", meeting("talk", 9, 10), suits: "b1 a1 a2")
  expect plans() == ["c1", "a1 talk>a2", "a1 talk>b1"]
}

test "nothing more is asked once there are enough plans" {
  Campus.suit("new", "a1 c1")
  Campus.book("a1", meeting("talk", 9, 10), suits: "a2")
  expect plans(Options { max_plans: 1 }) == ["c1"]
  expect Campus.suitable_rooms.calls.size == 1 and Campus.read_count == 2
}

test "a room in the preferred building comes first, but only among plans with as many moves" {
  Campus.suit("new", "a1 a2 c1 c2")
  Campus.book("a1", meeting("p", 9, 10), suits: "a3")
  Campus.book("c1", meeting("q", 9, 10), suits: "a3")
  expect plans(Options { preferred_building: "c" }) == ["c2", "a2", "c1 q>a3", "a1 p>a3"]
  expect plans(Options { preferred_building: "c", max_plans: 3 }) == ["c2", "a2", "c1 q>a3"]
}

test "a meeting that has to move still prefers its own building" {
  Campus.suit("new", "a1")
  Campus.book("a1", meeting("talk", 9, 10), suits: "c1 a2")
  expect plans(Options { preferred_building: "c" }) == ["a1 talk>a2", "a1 talk>c1"]
}

test "a booking elsewhere isn't asked about once the preferred building has enough plans" {
  Campus.suit("new", "c1 a1")
  Campus.book("a1", meeting("p", 9, 10), suits: "a2")
  Campus.book("c1", meeting("q", 9, 10), suits: "b1")
  expect plans(Options { preferred_building: "c", max_plans: 1 }) == ["c1 q>b1"]
  expect Campus.suitable_rooms(meeting: meeting("p", 9, 10)) never called
}

test "a chain can be as long as the depth, and no longer" {
  Campus.suit("new", "a1")
  Campus.book("a1", meeting("x", 9, 10), suits: "a2")
  Campus.book("a2", meeting("y", 9, 10), suits: "a3")
  Campus.book("a3", meeting("z", 9, 10), suits: "a4")
  expect plans(Options { max_depth: each(0..3) }) == []
  expect Campus.calendar(room: "a4") never called
  expect plans(Options { max_depth: each(3, Int.max_value()) }) == ["a1 z>a4 y>a3 x>a2"]
}

test "a long meeting displaces several short ones, even outside the new meeting's time" {
  Campus.suit("new", "a1")
  Campus.book("a1", meeting("long", 9, 12), suits: "a2")
  for hour in 9..12 {
    Campus.book("a2", meeting("at{hour}", hour, hour + 1), suits: "a3")
  }

  expect plans(Options { max_depth: 2 }) == ["a1 at11>a3 at10>a3 at9>a3 long>a2"]
}

test "two meetings can trade rooms" {
  Campus.suit("new", "a1")
  Campus.book("a1", meeting("long", 9, 12), suits: "a2")
  Campus.book("a2", meeting("short", 11, 12), suits: "a1")
  expect plans(Options { max_depth: 2 }) == ["a1 short>a1 long>a2"]
}

test "a pinned meeting stays, however deep in the chain it is" {
  Campus.suit("new", "a1 a2")
  Campus.book("a1", pinned("exam", 9, 10), suits: "b1")
  Campus.book("a2", meeting("talk", 9, 10), suits: "a1")
  expect find_plans(0, request, Options {}) == Outcome { plans: [], gaps: [] }
}

test "the new meeting's own pin is ignored" {
  Campus.suit("new", "a1 c1")
  Campus.book("a1", meeting("talk", 9, 10), suits: "a2")
  expect described(find_plans(0, pinned("new", 9, 10), Options {})) == ["c1", "a1 talk>a2"]
}

test "the new meeting is an extra one, even if a booking is just like it" {
  Campus.book("a1", request, suits: "a1 a2")
  expect plans() == ["a2", "a1 new>a2"]
}

test "the first building that's given for a room counts" {
  Campus.suit("new", "a1 a1@b")
  Campus.book("a1", meeting("talk", 9, 10), suits: "a1@b b1 a2 a2@c")
  outcome = find_plans(0, request, Options {})
  expect described(outcome) == ["a1 talk>a2", "a1 talk>b1"]

  best = outcome.plans[0]
  expect [best.room, best.moves[0].from, best.moves[0].to].all(room => room.building == "a")
}

test "the first building still counts after a changed calendar makes the search start over" {
  Campus.suit("new", "x1 a1")
  Campus.changing.push("x1")

  // The search hears of a2 from this meeting, which it has no reason to look at once x1 changes.
  Campus.book("x1", meeting("early", 9, 10), suits: "a1 a2")
  Campus.book("a1", meeting("long", 9, 12), suits: "x1 b1 a2@c")
  outcome = find_plans(0, request, Options {})
  expect outcome.gaps == [:changed_calendar("x1")]
  expect described(outcome) == ["a1 long>a2", "a1 long>b1"]
}

test "a plan names the versions of the rooms that it touches, and no others" {
  Campus.suit("new", "a1")
  Campus.book("a1", meeting("talk", 9, 10), suits: "a2 a3")
  best = find_plans(0, request, Options {}).plans[0]
  expect best.versions.map(named => "{named.room}={named.version}") == ["a1=a1.0", "a2=a2.0"]
}

test "an unreadable calendar is reported and not used" {
  Campus.suit("new", "a1 x1")
  Campus.book("a1", meeting("talk", 9, 10), suits: "x1 b1")
  Campus.unreadable.push("x1")
  outcome = find_plans(0, request, Options {})
  expect described(outcome) == ["a1 talk>b1"] and outcome.gaps == [:unreadable_calendar("x1")]
}

test "a plan that was already found is dropped if its calendar then changes" {
  Campus.suit("new", "a1 a2")
  Campus.book("a1", meeting("long", 9, 12), suits: "a2 b1")
  Campus.changing.push("a2")
  outcome = find_plans(0, request, Options {})
  expect described(outcome) == ["a1 long>b1"] and outcome.gaps == [:changed_calendar("a2")]
}

test "a meeting whose own time failed can go to a room that's later read for longer" {
  Campus.suit("new", "a1 a2")
  Campus.book("a1", meeting("long", 0, 30), suits: "a3")
  Campus.book("a2", meeting("longer", 0, 40), suits: "a3")
  Campus.failing_reads.push(3)
  outcome = find_plans(0, request, Options {})
  expect described(outcome) == ["a1 long>a3", "a2 longer>a3"]
  expect outcome.gaps == [:unreadable_calendar("a3")] and Campus.read_count == 4
}

test "an empty meeting and a cancel are failures" {
  expect find_plans(0, meeting("new", 9, each(8, 9)), Options {}) fails :empty_meeting
  Campus.is_canceled.answer_next(true)
  expect find_plans(0, request, Options {}) fails :canceled
}

test "one meeting that's stuck is noticed before the ways to place the others are tried" {
  many_rooms = numbered_rooms("b", 50)
  Campus.suit("new", "a1")
  for hour in 0..11 {
    Campus.book("a1", meeting("at{hour}", hour, hour + 1), suits: many_rooms)
  }

  Campus.book("a1", meeting("last", 11, 12), suits: "a2")
  Campus.book("a2", meeting("stuck", 11, 12), suits: "a1")
  outcome = find_plans(0, meeting("new", 0, 12), Options { max_steps: 10_000 })
  expect outcome == Outcome { plans: [], gaps: [] }
}

test "the best of trillions of plans are found without listing them" {
  Campus.suit("new", "a1")
  for hour in 0..12 {
    suits = numbered_rooms("b", 50) + if hour == 5 { "" } else { " a2" }
    Campus.book("a1", meeting("at{hour}", hour, hour + 1), suits)
  }

  outcome = find_plans(0, meeting("new", 0, 12), Options { max_steps: 100_000 })
  expect outcome.gaps.is_empty()
  expect outcome.plans.map(plan => plan.moves.count(move => move.to.building == "b"))
    == [1, 1, 1, 1, 1]
}

test "a campus that's full for one hour of the meeting has no plan, at any depth" {
  rooms = numbered_rooms("a", 40)
  Campus.suit("new", rooms)
  for id in rooms.words() { Campus.book(id, meeting("in {id}", 10, 11), suits: rooms) }
  options = Options { max_depth: each(3, Int.max_value()), max_steps: 100_000 }
  expect find_plans(0, meeting("new", 9, 12), options) == Outcome { plans: [], gaps: [] }
}

test "steps limit how many plans are made, however many are wanted" {
  Campus.suit("new", "a0")
  for hour in 0..3 {
    Campus.book("a0", meeting("at{hour}", hour, hour + 1), suits: numbered_rooms("b", 10))
  }

  // There are a thousand plans, and each gives four meetings a room.
  options = Options { max_plans: Int.max_value(), max_steps: 40_000 }
  outcome = find_plans(0, meeting("new", 0, 3), options)
  expect outcome.gaps == [:out_of_steps] and 50 <= outcome.plans.size <= 100
}

test "rooms and meetings that are of no use still cost steps" {
  (room_count, meeting_count) = each((100, 1), (1, 1000))
  rooms = numbered_rooms("a", room_count)
  Campus.suit("new", rooms)
  for id in rooms.words() {
    for hour in 0..meeting_count { Campus.book(id, pinned("exam", hour, hour + 1)) }
  }

  long = meeting("new", 0, meeting_count)
  expect find_plans(0, long, Options { max_steps: 500 }).gaps == [:out_of_steps]
  expect find_plans(0, long, Options { max_steps: 5000 }).gaps == []
}

test "a room's many reads cost steps, whether they failed or were empty" {
  hours = each(24, 25)
  Campus.suit("new", "a1")
  for at in 0..200 {
    Campus.book("a1", meeting("at{at}", at * hours, (at + 1) * hours), suits: "b1 a2")
  }

  // The last has nowhere to go, so the search ends as soon as it has looked at them all.
  Campus.suit("at199", "")
  long = meeting("new", 0, 200 * hours)
  expect find_plans(0, long, Options { max_steps: 55_000 }).gaps == []

  // Now b1 is read for each meeting's own time, and looking through those reads is 20,000 steps.
  Campus.longest_reads["b1"] = 24
  expect find_plans(0, long, Options { max_steps: 55_000 }).gaps.has(:out_of_steps)
  expect find_plans(0, long, Options { max_steps: 75_000 }).gaps == [:unreadable_calendar("b1")]
}

test "a plan whose calendar has changed is dropped, whenever the steps run out" {
  Campus.suit("new", "a1 a2")
  Campus.book("a1", meeting("long", 9, 12), suits: "a2 b1")
  Campus.changing.push("a2")
  for max_steps in 1..500 {
    outcome = find_plans(0, request, Options { max_steps })
    expect not (outcome.gaps.has(:changed_calendar("a2")) and described(outcome).has("a2"))
    if max_steps == 499 { expect outcome.gaps == [:changed_calendar("a2")] }
  }
}

test "a free room isn't lost if the steps run out just after another room's calendar changes" {
  Campus.suit("new", "c1 a1 x1")
  Campus.book("a1", meeting("long", 9, 12), suits: "x1")
  Campus.book("x1", pinned("exam", 9, 10))
  Campus.changing.push("x1")
  outcome = find_plans(0, request, Options { max_steps: 180 })
  expect outcome.gaps == [:changed_calendar("x1"), :out_of_steps]
  expect described(outcome) == ["c1"]
}

test "checking a plan costs steps, if its meetings suit many rooms" {
  Campus.suit("new", numbered_rooms("a", 500))
  outcome = find_plans(0, request, Options { max_plans: Int.max_value(), max_steps: 100_000 })
  expect outcome.gaps == [:out_of_steps] and 100 <= outcome.plans.size <= 200
}

test "checking a plan costs steps, if a calendar has grown since the plan was made" {
  Campus.suit("new", "a0 c0")
  for hour in 0..2 {
    Campus.book("a0", meeting("at{hour}", hour, hour + 1), suits: numbered_rooms("b", 20))
    Campus.book("c0", meeting("other{hour}", hour, hour + 1), suits: "d{hour}")
  }

  // This is only looked at after the 400 plans with two moves, and has a0 read for all its time.
  Campus.book("d1", meeting("long", 1, 2002), suits: "a0")
  for hour in 2..2002 { Campus.book("a0", pinned("exam", hour, hour + 1)) }

  // To check a plan is to look through a0's 2,000 meetings three times.
  options = Options { max_plans: Int.max_value(), max_steps: 600_000 }
  outcome = find_plans(0, meeting("new", 0, 2), options)
  expect outcome.gaps == [:out_of_steps] and 50 <= outcome.plans.size <= 100
}

test "the plan that uses up the steps is still returned" {
  Campus.suit("new", "a1 a2")
  outcome = find_plans(0, request, Options { max_steps: 50 })
  expect described(outcome) == ["a1"] and outcome.gaps == [:out_of_steps]
}

test "starting over doesn't give a search more steps" {
  rooms = numbered_rooms("x", 20)
  Campus.suit("new", "a1 " + rooms)
  Campus.book("a1", meeting("long", 9, 12), suits: rooms)
  for id in rooms.words() {
    Campus.book(id, pinned("exam", 9, 10))
    Campus.changing.push(id)
  }

  // It starts over twenty times, and no one try needs more than 1,000 steps.
  expect find_plans(0, request, Options {}).gaps.size == 20
  expect find_plans(0, request, Options { max_steps: 2000 }).gaps.has(:out_of_steps)
}

test "a cancel is a failure, even once there are plans" {
  Campus.suit("new", "c1 a1")
  Campus.book("a1", meeting("talk", 9, 10), suits: "a2")

  // With so few steps, the search only looks for a cancel before each of its five questions.
  question_count = each(0..5)
  for _ in 0..question_count { Campus.is_canceled.answer_next(false) }
  Campus.is_canceled.answer_next(true)
  expect find_plans(0, request, Options { max_steps: 4000 }) fails :canceled
  expect Campus.read_count + Campus.suitable_rooms.calls.size == question_count
}
