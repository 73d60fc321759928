// Few of the model's campuses have a long meeting whose hours share bookings. These all do, but are
// too large for the model, so a search that splits is compared with one that never does.

import random
import ../core/fake_campus { FakeCampus, meeting }
import ../core/search { Options, Pace }
import ./searches { hasty_pace, run_search }

const hours = 5

// The new meeting suits a0, whose meetings suit the next rooms, whose meetings suit the last.
const tiers: List<Text> = ["a0", "a1 a2 b1", "a3 b2 b3"]

fn random_campus(seed: Int) -> FakeCampus {
  var rng = random.new(u64(seed)), campus = FakeCampus {}
  campus.suit("new", tiers[0])
  for tier, rooms in tiers {
    for room in rooms.words() {
      var hour = 0
      while hour < hours {
        end = hour + 1 + if tier == 0 { 0 } else { rng.below(3) }
        if rng.below(100) < [100, 75, 40][tier] {
          suits = "{tiers[1]} {tiers[2]}".words().list().filter(_ => rng.below(2) == 0)
          campus.book(room, meeting("{room} at {hour}", hour, end), suits.join(" "))
        }

        hour = end
      }
    }
  }

  campus
}

// Returns each plan's moves and changes of building.
fn ranks(campus: FakeCampus, options: Options, pace: Pace) -> List<(Int, Int)> {
  (outcome, _) = run_search(campus, :meeting(meeting("new", 0, hours)), options, pace)
  outcome.plans.map(
    plan => (plan.moves.size, plan.moves.count(move => move.from.building != move.to.building))
  )
}

test "splitting changes no rank, on campuses where a long meeting's hours share bookings" {
  set_time_limit(120s)
  never_split = Pace { patience: 1_000_000 }
  var plan_count = 0
  for seed in 0..1000 {
    campus = random_campus(seed)
    options = Options { max_plans: [1, 4][seed % 2] }
    expected = ranks(campus, options, never_split)
    expect ranks(campus, options, hasty_pace(seed)) == expected
    if not expected.is_empty() { plan_count += 1 }
  }

  expect plan_count >= 500
}
