import ./campus { Campus }
import ./fake_campus { FakeCampus, meeting, room, span }

with Campus = FakeCampus {}

test "a plan that two tries found is kept once, in whichever order they list its moves" {
  // The second meeting differs from the first in just one thing.
  first = Move { meeting: meeting("m", 9, 11), from: room("a1"), to: room("b1") }
  var second = Move { ..first, to: room("b2") }
  match each(0..4) {
    0 => second.from = room("a2")
    1 => second.meeting.id = "other"
    2 => second.meeting.span = span(10, 11)
    else => second.meeting.span = span(9, 10)
  }

  earlier = Plan { room: room("a1"), moves: [first, second], versions: [] }
  later = Plan { ..earlier, moves: [second, first] }
  expect best_once_each([earlier, later], Options {}) == [earlier]
}

test "a room that two tries freed keeps its better plan, or the earlier if they tie" {
  near = Move { meeting: meeting("m", 9, 11), from: room("a1"), to: room("a2") }
  worse = Plan { room: room("a1"), moves: [Move { ..near, to: room("b1") }], versions: [] }
  better = Plan { ..worse, moves: [near] }
  as_good = Plan { ..worse, moves: [Move { ..near, to: room("a3") }] }
  other = Plan { ..worse, room: room("c1") }
  expect best_for_each_room([worse, other, better, as_good], Options {}) == [better, other]
}
