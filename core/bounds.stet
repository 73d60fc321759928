// Says what it must at least cost to finish a draft, so that the search can skip hopeless ones. A
// bound that's too high would silently lose plans, so each says why it can't be.

part of search

// A destination that a waiting meeting can still take, by its position among the meeting's.
data Choice { at: Int, extra_moves: Int, changes_building: Bool }

// A waiting meeting and its choices, the cheapest first.
data Need { id: BookingId, destinations: Frozen<List<Destination>>, choices: List<Choice> }
  where not choices.is_empty()

fn Need.free_room_count(self) -> Int { @choices.partition_point(choice => choice.extra_moves == 0) }

// Returns none if the meeting has nowhere to go. `depth_left` is how far its chain may go on.
fn Search.need(edit self, id: BookingId, depth_left: Int, edit survey: Survey) -> Need? {
  span = @graph.bookings[id].meeting.span
  destinations = @destinations(id, edit survey)
  var choices = List<Choice>()
  for at, destination in destinations {
    extra_moves = @draft.extra_moves(destination)
    if @draft.has_filled(destination.room, span) or (extra_moves > 0 and depth_left == 0) {
      continue
    }

    choices.push(Choice { at, extra_moves, changes_building: destination.changes_building })
  }

  if choices.is_empty() { return none }

  choices.sort_by(choice => (choice.extra_moves, choice.changes_building))
  Need { id, destinations, choices }
}

// Returns how many more meetings these needs will displace, at least. Two needs may displace the
// same meeting, so once one could, that meeting doesn't count for the rest.
fn Search.fewest_displaced(self, needs: [Need]) -> Int {
  var total = 0, counted = Set<BookingId>()
  for need in needs {
    if need.free_room_count() > 0 { continue }

    counts = need.choices.map(
      choice => need.destinations[choice.at].occupants.count(
        id => not @draft.has_displaced(id) and not counted.has(id)
      )
    )
    fewest = counts.min() else panic("a need has a choice")
    if fewest == 0 { continue }

    total += fewest
    for choice in need.choices { counted.extend(need.destinations[choice.at].occupants) }
  }

  total
}

// Returns how many of these meetings have to change building, if only `spare_moves` more can move.
fn fewest_building_changes(needs: [Need], spare_moves: Int) -> Int {
  needs.count(
    need => need.choices.all(choice => choice.changes_building or choice.extra_moves > spare_moves)
  )
}
