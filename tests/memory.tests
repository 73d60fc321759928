// A search runs inside the booking service, so its memory should follow what the service has said.

import tasks
import ../core/campus { Campus, Meeting }
import ../core/fake_campus { FakeCampus, meeting }
import ../core/search { Options }
import ../makeroom { find_plans }

// Returns how many meetings the best plan moves. It fails if the search needs too much memory.
fn moves_within(memory: Int, campus: FakeCampus, request: Meeting) -> Int {
  tasks.isolated(limits: tasks.Limits { memory }, () => {
    with Campus = copy campus {
      options = Options { max_depth: Int.max_value(), max_plans: 1, max_steps: Int.max_value() }
      find_plans(0, request, options).plans[0].moves.size
    }
  })
}

test "a meeting that displaces a thousand others needs only a few megabytes" {
  var campus = FakeCampus {}
  campus.suit("new", "a0")
  for hour in 0..1000 {
    campus.book("a0", meeting("at{hour}", hour, hour + 1), suits: "a1")
  }

  expect moves_within(8 << 20, campus, meeting("new", 0, 1000)) == 1000
}

test "memory follows the size of the answers, whatever shape the plan has" {
  set_time_limit(120s)
  (width, room_count) = each((1, 2000), (20, 500), (200, 50), (700, 1))
  length = each(1, 150)

  // The new meeting displaces `width` meetings that have many free rooms, and the start of a chain.
  var campus = FakeCampus {}
  campus.suit("new", "a0")
  free_rooms = List.filled_by(room_count, number => "b{number}").join(" ")
  for hour in 1..=width {
    campus.book("a0", meeting("at{hour}", hour, hour + 1), suits: free_rooms)
  }

  for link in 0..length {
    campus.book("a{link}", meeting("link{link}", 0, 1), suits: "a{link + 1}")
  }

  meeting_count = width + length
  memory = 4000 * (meeting_count + room_count) + 400 * width * room_count
  expect moves_within(memory, campus, meeting("new", 0, width + 1)) == meeting_count
}
