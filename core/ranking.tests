import ./fake_campus { meeting, room }

// Returns a plan with a move to each building in `buildings`, all from building a.
fn plan(name: Str, buildings: Str) -> Plan {
  moves = buildings.char_list().map(building => Move {
    meeting: meeting("m", 9, 10),
    from: room("a1"),
    to: room("{building}2"),
  })

  Plan { room: room(name), moves, versions: [] }
}

fn best(capacity: PlanCount, plans: [Plan], preferred_building: Str = "") -> Text {
  var shortlist = Shortlist.new(capacity, preferred_building)
  for offered in plans { shortlist.offer(offered) }
  shortlist.best_first().map(kept => kept.room.id).join(" ")
}

test "fewer moves rank first, even if they change buildings" {
  expect best(3, [plan("two", "aa"), plan("one", "b"), plan("zero", "")]) == "zero one two"
}

test "among as many moves, staying in the building ranks first" {
  expect best(3, [plan("both", "bc"), plan("one", "ab"), plan("neither", "aa")])
    == "neither one both"
}

test "the preferred building counts for less than a move, and for more than changes of building" {
  offered = [plan("p1", "aa"), plan("x1", "a"), plan("p2", "b"), plan("p3", "a"), plan("x2", "")]
  expect best(5, offered, preferred_building: "p") == "x2 p3 p2 x1 p1"
}

test "no preference isn't a preference for a building with no name" {
  expect best(2, [plan("named", ""), plan("nameless@", "")]) == "named nameless"
}

test "ties keep their order, and the worst are dropped" {
  expect best(2, [plan("far", "b"), plan("x", "a"), plan("y", "a"), plan("z", "a")]) == "x y"
}

test "a full list only has room for a plan that beats its last" {
  var shortlist = Shortlist.new(1, "")
  expect shortlist.has_room_for(Cost { moves: 9, is_elsewhere: false, building_changes: 9 })
  shortlist.offer(plan("kept", "ab"))
  expect shortlist.has_room_for(Cost { moves: 2, is_elsewhere: false, building_changes: 0 })
  expect not shortlist.has_room_for(Cost { moves: 2, is_elsewhere: false, building_changes: 1 })
}

test "a shortlist is the start of a stable sort" (costs: List<(u8, u8)>, spare: u8) {
  ranks = costs.map(((near, far)) => (Int(near % 3 + far % 3), Int(far % 3)))
  numbers = List.filled_by(ranks.size, number => number)
  plans = numbers.map(number => {
    (moves, far) = ranks[number]
    plan("{number}", "a".repeat(moves - far) + "b".repeat(far))
  })

  capacity = 1 + Int(spare % 8)
  expected = numbers.sorted_by(number => ranks[number]).map(number => "{number}")
  expect best(capacity, plans) == expected.first_items(capacity).join(" ")
}
