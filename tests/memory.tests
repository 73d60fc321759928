// A search runs inside the booking service, so its memory should follow what the service has said.

import tasks
import ../core/campus { Campus, Meeting }
import ../core/fake_campus { FakeCampus, meeting }
import ../core/search { Options }
import ../makeroom { find_plans }

// Returns how many meetings the best plan moves. It fails if the search needs too much memory.
fn moves_within(memory: Int, campus: FakeCampus, request: Meeting) -> Int {
  tasks.isolated(limits: tasks.Limits { memory }, () => {
    with Campus = copy campus {
      options = Options { max_depth: Int.max_value(), max_plans: 1 }
      find_plans(0, request, options).plans[0].moves.size
    }
  })
}

test "a meeting that displaces a thousand others needs only a few megabytes" {
  var campus = FakeCampus {}
  campus.suit("new", "a0")
  for hour in 0..1000 {
    campus.book("a0", meeting("at{hour}", hour, hour + 1), suits: "a1")
  }

  expect moves_within(8 << 20, campus, meeting("new", 0, 1000)) == 1000
}
