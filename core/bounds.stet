// Says what it must at least cost to finish a draft, so that the search can skip hopeless ones. A
// bound that's too high would silently lose plans, so each says why it can't be.

part of search

// A destination that a waiting meeting can still take, by its position among the meeting's.
data Choice { at: Int, extra_moves: Int, extra_changes: Int }

// A waiting meeting and its choices, the cheapest first.
data Need {
  id: BookingId,
  destinations: Frozen<List<Destination>>,
  choices: List<Choice>,
  // How many there were before any was dropped. Going by this keeps the order of the drafts.
  choice_count: Int,
  // `longest_way_out` is no more than this.
  way_out: Int = 0,
} where not choices.is_empty()

fn Need.free_room_count(self) -> Int { @choices.partition_point(choice => choice.extra_moves == 0) }

fn Need.try_first(edit self, room: RoomId) {
  at = @choices.find_where(choice => @destinations[choice.at].room == room) else return
  @choices.swap(0, at)
}

// Returns none if the meeting has nowhere to go. `depth_left` is how far its chain may go on.
fn Search.need(
  edit self,
  round: Round,
  id: BookingId,
  depth_left: Int,
  edit survey: Survey,
) -> Need? {
  claim follows_answers(old survey, survey)

  span = @graph.bookings[id].meeting.span
  destinations = @destinations(round, id, edit survey)
  is_counted = round.goal.zone?.counted.covers(span) else true
  var choices = List<Choice>()
  choices.reserve(destinations.size)
  for at, destination in destinations {
    extra_moves = round.extra_moves(destination, @graph)
    if round.draft.has_filled(destination.room, span) or (extra_moves > 0 and depth_left == 0) {
      continue
    }

    extra_changes = Int(is_counted and destination.changes_building)
    choices.push(Choice { at, extra_moves, extra_changes })
  }

  if choices.is_empty() { return none }

  choices.sort_by_int(choice => 2 * choice.extra_moves + choice.extra_changes)
  Need { id, destinations, choice_count: choices.size, choices }
}

// How many more meetings each need will displace, at least. Two needs may displace the same
// meeting, so it only counts for its owner, which is the position of the first that could.
data Shares { moves: List<Int>, owners: Map<BookingId, Int> }

fn Round.shares(self, needs: [Need], graph: Graph) -> Shares {
  var shares = Shares { moves: List.filled(needs.size, 0), owners: Map() }
  for at, need in needs {
    if need.free_room_count() > 0 { continue }

    counts = need.choices.map(choice => @own_moves(need, choice, at, shares, graph))
    shares.moves[at] = counts.min() else panic("a need has a choice")
    if shares.moves[at] == 0 { continue }

    for choice in need.choices {
      for id in need.destinations[choice.at].occupants { _ = shares.owners.get_or_insert(id, at) }
    }
  }

  shares
}

// Returns the moves that a choice of the need at `at` adds, leaving out those that others own.
fn Round.own_moves(self, need: Need, choice: Choice, at: Int, shares: Shares, graph: Graph) -> Int {
  if shares.owners.is_empty() or choice.extra_moves == 0 { return choice.extra_moves }

  need.destinations[choice.at].occupants.sum(id => if (shares.owners.get(id) else at) == at {
    @moves_for(id, graph)
  } else {
    0
  })
}

// Drops each choice that the round can't afford beside the other needs' shares, which saves making
// a draft for it. Returns false if that leaves a need with none.
fn Round.drop_dear_choices(
  edit self,
  edit needs: List<Need>,
  shares: Shares,
  graph: Graph,
) -> Bool {
  total = shares.moves.sum()
  for at, edit need in needs {
    if total + need.choices[need.choices.size - 1].extra_moves <= @spare_moves() { continue }

    var kept = List<Choice>()
    for choice in need.choices {
      moves = total - shares.moves[at] + @own_moves(need, choice, at, shares, graph)
      if @can_afford(max(moves, choice.extra_moves)) { kept.push(choice) }
    }

    if kept.is_empty() { return false }
    need.choices = kept
  }

  true
}

// Returns how many of these meetings have to change building, if only `spare_moves` more can move.
fn fewest_building_changes(needs: [Need], spare_moves: Int) -> Int {
  needs.count(
    need => need.choices.all(choice => choice.extra_changes > 0 or choice.extra_moves > spare_moves)
  )
}

// Returns how many more meetings a need will displace, at least, or none if it can't be met within
// `depth_left`. At every instant of the meeting, some chain has to end in a room that's free then.
// This is what tells a full campus from a tight one without trying every shuffle.
fn Search.longest_way_out(
  edit self,
  round: Round,
  need: Need,
  depth_left: Int,
  edit survey: Survey,
) -> Int? {
  claim follows_answers(old survey, survey)

  if need.free_room_count() > 0 { return 0 }

  // Rooms are only scarcer when a meeting starts, so those are the instants to try.
  span = @graph.bookings[need.id].meeting.span
  var instants = Set<Time>()
  for destination in need.destinations {
    for id in destination.occupants {
      instants.add(max(span.start, @graph.bookings[id].meeting.span.start))
    }
  }

  var longest = 0
  for instant in instants {
    longest = max(longest, try @way_out(round, need.id, instant, depth_left, edit survey))
    if longest > round.spare_moves() { break }
  }

  longest
}

// Returns the longest way out that the draft before had, if that's still affordable and the latest
// placement was at another time than this need. Looking again would then rule out next to nothing.
fn Round.known_way_out(self, need: Need, graph: Graph) -> Int? {
  fork = try @forks.last()
  placed = graph.bookings[fork.need.id].meeting.span
  if placed.overlaps(graph.bookings[need.id].meeting.span) { return none }
  if fork.longest_way_out > @spare_moves() { return none }
  fork.longest_way_out
}

// Returns how many meetings are displaced by the shortest chain from `start` to a room that's free
// at `instant`. It ignores clashes at other times, so a real chain is never shorter. To save
// reading calendars, it stops counting once this round couldn't afford the chain.
fn Search.way_out(
  edit self,
  round: Round,
  start: BookingId,
  instant: Time,
  depth_left: Int,
  edit survey: Survey,
) -> Int? {
  claim follows_answers(old survey, survey)

  var movers: List<BookingId> = [start], reached = Set<BookingId>()
  var moves = 0
  for _ in 0..=depth_left {
    if moves > round.spare_moves() { return moves }

    var blockers = List<BookingId>()
    for mover in movers {
      span = @graph.bookings[mover].meeting.span
      for destination in @destinations(round, mover, edit survey) {
        if round.draft.has_filled(destination.room, span) { continue }
        blocker = round.blocker(destination, instant, @graph) else return moves
        if reached.add(blocker) { blockers.push(blocker) }
      }
    }

    // Every chain that goes further has to displace one of these.
    moves += try blockers.map(id => round.moves_for(id, @graph)).min()
    movers = blockers
  }

  none
}

// Returns a meeting that's still in a destination at `instant`.
fn Round.blocker(self, destination: Destination, instant: Time, graph: Graph) -> BookingId? {
  destination.occupants.first_where(
    id => graph.bookings[id].meeting.span.has(instant) and not @draft.has_displaced(id)
  )
}
