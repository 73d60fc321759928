import ./campus { Campus }
import ./fake_campus { FakeCampus, meeting, pinned, span }

with Campus = FakeCampus {}

// Describes where a meeting in a1 could go, as in "a2: x y".
fn destinations_from_a1(edit graph: Graph, edit survey: Survey, moved: Meeting) -> List<Text> {
  home = graph.room_id(Room { id: "a1", building: "a" })
  booking = graph.booking_id(Booking { meeting: moved, home })
  var steps = Steps.new(0, Int.max_value())
  found = graph.destinations(booking, edit survey, edit steps)
  found.map(destination => {
    names = destination.occupants.map(id => graph.bookings[id].meeting.id).join(" ")
    far = if destination.changes_building { " (far)" } else { "" }
    "{graph.rooms[destination.room].id}{far}: {names}"
  })
}

test "a meeting can't go to its own room, an unreadable one or one with a pinned meeting" {
  Campus.suit("long", "a1 a2 a3 a4 b1")
  Campus.book("a2", meeting("x", 9, 10))
  Campus.book("a2", meeting("y", 10, 11))
  Campus.book("a3", pinned("exam", 10, 11))
  Campus.book("b1", pinned("later", 11, 12))
  Campus.unreadable.push("a4")

  var graph = Graph.new(), survey = Survey.new(0, span(9, 12))
  expect destinations_from_a1(edit graph, edit survey, meeting("long", 9, 11))
    == ["a2: x y", "b1 (far): "]
}

test "a room or a booking that's listed twice counts once" {
  Campus.suit("long", "a2 a2")
  for _ in 0..2 { Campus.book("a2", meeting("x", 9, 10)) }

  var graph = Graph.new(), survey = Survey.new(0, span(9, 11))
  expect destinations_from_a1(edit graph, edit survey, meeting("long", 9, 11)) == ["a2: x"]
}

test "the graph is outdated once a calendar in it changes" {
  for id in ["early", "late"] { Campus.suit(id, "a2") }
  Campus.changing.push("a2")

  var graph = Graph.new(), survey = Survey.new(0, span(9, 10))
  expect destinations_from_a1(edit graph, edit survey, meeting("early", 9, 10)) == ["a2: "]
  expect destinations_from_a1(edit graph, edit survey, meeting("late", 10, 11)) fails Outdated {}
}

test "a room's building is kept, even if the graph is outdated before the room is read" {
  Campus.suit("early", "a2")
  Campus.suit("late", "a2 a3")
  Campus.suit("other", "a3@b")
  Campus.changing.push("a2")

  var graph = Graph.new(), survey = Survey.new(0, span(9, 10))
  _ = destinations_from_a1(edit graph, edit survey, meeting("early", 9, 10))
  expect destinations_from_a1(edit graph, edit survey, meeting("late", 10, 11)) fails Outdated {}

  graph.forget_destinations()
  expect destinations_from_a1(edit graph, edit survey, meeting("early", 9, 10)) == []
  expect destinations_from_a1(edit graph, edit survey, meeting("other", 9, 10)) == ["a3: "]
}
