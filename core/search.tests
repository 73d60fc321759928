import ./campus { Campus }
import ./fake_campus { FakeCampus, meeting, room, span }

with Campus = FakeCampus {}

test "a plan that two tries found is kept once, in whichever order they list its moves" {
  // The second meeting differs from the first in just one thing.
  first = Move { meeting: meeting("m", 9, 11), from: room("a1"), to: room("b1") }
  var second = Move { ..first, to: room("b2") }
  match each(0..4) {
    0 => second.from = room("a2")
    1 => second.meeting.id = "other"
    2 => second.meeting.span = span(10, 11)
    else => second.meeting.span = span(9, 10)
  }

  earlier = Plan { room: room("a1"), moves: [first, second], versions: [] }
  later = Plan { ..earlier, moves: [second, first] }
  expect best_of_tries([earlier, later], Options {}, Survey.new(0, span(9, 11))) == [earlier]
}
