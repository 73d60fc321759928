import ./campus { Canceled }
import ./fake_campus { FakeCampus, meeting, room, span }

with Campus = FakeCampus {}

test "a meeting that only touches the span isn't an occupant" {
  Campus.book("a1", meeting("before", 8, 9))
  Campus.book("a1", meeting("during", 9, 10))
  Campus.book("a1", meeting("after", 10, 11))
  var survey = Survey.new(0, span(0, 24))
  expect survey.occupants("a1", span(9, 10)) == [meeting("during", 9, 10)]
}

test "a calendar is only read again for a time that it wasn't read for" {
  Campus.book("a1", meeting("late", 11, 12))
  var survey = Survey.new(0, span(9, 11))
  expect survey.occupants("a1", span(9, 10)) == []
  expect survey.occupants("a1", span(10, 11)) == []
  expect Campus.read_count == 1

  expect survey.occupants("a1", span(10, 12)) == [meeting("late", 11, 12)]
  expect survey.occupants("a1", span(9, 12)) == [meeting("late", 11, 12)]
  expect Campus.read_count == 2 and survey.gaps.is_empty()
}

test "an unreadable calendar isn't free, and is asked for once" {
  Campus.unreadable.push("a1")
  var survey = Survey.new(0, span(9, 10))
  expect survey.occupants("a1", span(9, 10)) is none
  expect survey.occupants("a1", span(9, 10)) is none
  expect Campus.read_count == 1 and survey.gaps == [:unreadable_calendar("a1")]
}

test "a calendar with a meeting that doesn't end after it starts isn't free" {
  Campus.calendar.answer_next(Calendar { version: "1", meetings: [meeting("x", 20, each(0, 20))] })
  var survey = Survey.new(0, span(9, 10))
  expect survey.occupants("a1", span(9, 10)) is none
  expect survey.gaps == [:malformed_calendar("a1")]
}

test "a garbled calendar isn't free, and takes an earlier reading with it" {
  var survey = Survey.new(0, span(9, 10))
  if each(false, true) { expect survey.occupants("a1", span(9, 10)) == [] }
  Campus.calendar.answer_next(Calendar { version: "a1.0", meetings: [], is_garbled: true })
  expect survey.occupants("a1", span(9, 12)) is none
  expect survey.occupants("a1", span(9, 10)) is none
  expect survey.gaps == [:malformed_calendar("a1")]
}

test "a room that goes down keeps what was read of it, and isn't asked about again" {
  var survey = Survey.new(0, span(9, 10))
  expect survey.occupants("a1", span(9, 10)) == []

  Campus.failing_reads.push(2)
  expect survey.occupants("a1", span(9, 12)) is none
  expect survey.occupants("a1", span(9, 11)) is none
  expect survey.occupants("a1", span(9, 10)) == []
  expect Campus.read_count == 2 and survey.gaps == [:unreadable_calendar("a1")]
}

type Upset = new_version | silent_change

test "a reading is withdrawn if the next one disagrees" {
  var survey = Survey.new(0, span(9, 10))
  expect survey.occupants("a1", span(9, 10)) == []

  match each(Upset.all) {
    :new_version => Campus.changing.push("a1")
    :silent_change => Campus.book("a1", meeting("x", 9, 10))
  }

  expect survey.occupants("a1", span(9, 12)) is none
  expect survey.occupants("a1", span(9, 10)) is none
  expect survey.readings.is_empty()
  expect survey.gaps == [:changed_calendar("a1")]
}

type Edit = canceled | retimed | pinned

test "a reading is withdrawn if one of its meetings changes, though the version doesn't" {
  Campus.book("a1", meeting("x", 9, 10))
  var survey = Survey.new(0, span(9, 10))
  expect survey.occupants("a1", span(9, 10)) == [meeting("x", 9, 10)]

  match each(Edit.all) {
    :canceled => Campus.bookings.clear()
    :retimed => Campus.bookings[0].meeting.span = span(9, 11)
    :pinned => Campus.bookings[0].meeting.is_pinned = true
  }

  expect survey.occupants("a1", span(9, 12)) is none
  expect survey.gaps == [:changed_calendar("a1")]
}

test "a second read may list the same meetings in another order, or one of them twice" {
  first = meeting("first", 9, 10)
  second = meeting("second", 10, 11)
  Campus.book("a1", first)
  Campus.book("a1", second)
  var survey = Survey.new(0, span(9, 11))
  expect survey.occupants("a1", span(9, 11)) == [first, second]

  var meetings: List<Meeting> = [second, first]
  if each(false, true) { meetings.push(second) }
  Campus.calendar.answer_next(Calendar { version: "a1.0", meetings })
  expect survey.occupants("a1", span(9, 12)) == meetings and survey.gaps.is_empty()
}

test "reads of different times are both kept, until one read covers them" {
  Campus.book("a1", meeting("early", 9, 10))
  Campus.book("a1", meeting("late", 11, 12))
  var survey = Survey.new(0, span(9, 10))
  for window in [span(9, 11), span(10, 12)] { expect survey.read_calendar("a1", window) }
  expect survey.occupants("a1", span(9, 11)) == [meeting("early", 9, 10)]
  expect survey.occupants("a1", span(10, 12)) == [meeting("late", 11, 12)]
  expect Campus.read_count == 2

  expect survey.occupants("a1", span(9, 12))?.size == 2
  expect Campus.read_count == 3 and survey.readings["a1"].excerpts.size == 1
}

test "reads of different times have to agree on a meeting that's in both" {
  long = meeting("long", 9, 20)
  var survey = Survey.new(0, span(9, 10))
  (is_in_first, is_in_last) = (each(false, true), each(false, true))
  for (hour, has_long) in [(9, is_in_first), (30, false), (15, is_in_last)] {
    Campus.calendar.answer_next(Calendar {
      version: "1",
      meetings: if has_long { [long] } else { [] },
    })

    expect survey.read_calendar("a1", span(hour, hour + 1))
  }

  expect survey.gaps == if is_in_first == is_in_last { [] } else { [:changed_calendar("a1")] }
}

test "a room is read for all the time that has been asked about, in any room" {
  var survey = Survey.new(0, span(9, 10))
  for (id, hour) in [("a1", 14), ("a2", 7), ("a3", 9)] {
    _ = survey.occupants(id, span(hour, hour + 1))
  }

  expect Campus.calendar.calls.map(call => call.args.window)
    == [span(9, 15), span(7, 15), span(7, 15)]
}

test "an error for 24 hours means that the room is down, and one for a nanosecond more doesn't" {
  extra_nanos = each(0, 1)
  Campus.failing_reads.push(1)
  var survey = Survey.new(0, Span { start: -extra_nanos, end: span(0, 24).end })
  expect (survey.occupants("a1", span(9, 10)) is none) == (extra_nanos == 0)
  expect Campus.read_count == 1 + extra_nanos and survey.gaps == [:unreadable_calendar("a1")]
}

test "a stretch that fails isn't added to the reads of other meetings" {
  Campus.longest_reads["a1"] = 24
  var survey = Survey.new(0, span(9, 10))
  expect survey.occupants("a1", span(0, 72)) is none
  for id in ["a1", "a2"] { expect survey.occupants(id, span(10, 11)) == [] }
  expect Campus.reads.map(each_read => each_read.window) == [span(0, 72), span(9, 11), span(9, 11)]
}

test "a room that refused the whole window is then asked for each meeting's own time" {
  Campus.longest_reads["a1"] = 24
  var survey = Survey.new(0, span(0, 72))
  for hour in [9, 80, 9] { expect survey.occupants("a1", span(hour, hour + 1)) == [] }
  expect Campus.reads.map(each_read => each_read.window) == [span(0, 72), span(9, 10), span(80, 81)]
}

fn two_days() -> Survey {
  Survey.for_series(0, [meeting("new", 9, 10), meeting("new", 33, 34)])
}

test "each date of a series has a window of its own" {
  var survey = two_days()
  for (id, hour) in [("a1", 11), ("a1", 31), ("a2", 9), ("a2", 33)] {
    _ = survey.occupants(id, span(hour, hour + 1))
  }

  expect Campus.reads.map(each_read => each_read.window)
    == [span(9, 12), span(31, 34), span(9, 12), span(31, 34)]
}

test "a series' window grows to 24 hours, and past that a meeting is read for its own time" {
  var survey = two_days()
  for (id, time) in [("a1", span(-15, 0)), ("a2", span(0, 72)), ("a3", span(-14, 0))] {
    _ = survey.occupants(id, time)
  }

  _ = survey.occupants("a4", span(0, 1))
  expect Campus.reads.map(each_read => each_read.window)
    == [span(-15, 0), span(0, 72), span(-14, 10), span(-14, 10)]
}

test "reads for different dates have to agree" {
  Campus.changing.push("a1")
  var survey = two_days()
  expect survey.occupants("a1", span(9, 10)) == []
  expect survey.occupants("a1", span(33, 34)) is none
  expect survey.readings.is_empty() and survey.gaps == [:changed_calendar("a1")]
}

test "a cancel is looked for before a shorter read is tried" {
  Campus.longest_reads["a1"] = 24
  for is_canceled in [false, true] { Campus.is_canceled.answer_next(is_canceled) }
  var survey = Survey.new(0, span(0, 72))
  expect survey.occupants("a1", span(9, 10)) fails Canceled {}
  expect Campus.read_count == 1
}

test "suitability is asked once, and no room suits a meeting if the service can't say" {
  Campus.suit("known", "a1 b1")
  var survey = Survey.new(0, span(9, 10))
  for _ in 0..2 {
    expect survey.suitable_rooms(meeting("known", 9, 10)) == [room("a1"), room("b1")]
    expect survey.suitable_rooms(meeting("unknown", 9, 10)) == []
  }

  expect Campus.suitable_rooms.calls.size == 2
  expect survey.gaps == [:unknown_rooms(meeting("unknown", 9, 10))]
}

test "nothing is asked after a cancel" {
  Campus.is_canceled.answer_next(true)
  var survey = Survey.new(0, span(9, 10))
  expect survey.occupants("a1", span(9, 10)) fails Canceled {}
  Campus.is_canceled.answer_next(true)
  expect survey.suitable_rooms(meeting("x", 9, 10)) fails Canceled {}
  expect Campus.calendar never called and Campus.suitable_rooms never called
}
