// Finds the least that it can take to finish each part of a draft, by running a round for the part.
// splits.stet adds these floors up, and zones.stet explains the terms.

part of search

// What it costs to start on a part, and keep what's learned of it.
const steps_per_part = 500

// What a draft leaves to do in one zone.
data Part { zone: Zone, placements: List<(BookingId, Destination)> }

// The least that it can take to finish a part, as far as is known.
type Floor {
  moves: Int = 0,
  // Of the ways with just that many moves.
  building_changes: Int = 0,
  // The best of those ways that has been found.
  example: Example? = none,
  paused: Box<Round>? = none,
}

// `reach` covers the zone, and all that the way displaces.
data Example { reach: Span, building_changes: Int }

// A position in `Search.floors`.
type PartId = Int

// What a floor is raised for. Changes of building only come once the moves are settled.
type Measure = moves | building_changes

// Returns whether an example shows that a floor can go no higher.
fn Floor.is_settled(self, measure: Measure) -> Bool {
  example = @example else return false
  measure is :moves or example.building_changes <= @building_changes
}

// A placement leaves most parts as they were, so what's known of each is kept for later drafts.
fn Search.part_id(edit self, draft: Draft, zone: Zone) -> PartId {
  @steps.spend(steps_per_copy * draft.size())
  part = Part { zone, placements: draft.placements_during(zone.span, @graph) }
  if @floors.position(part) is some(known) { return known }

  @steps.spend(steps_per_part)
  @floors.position_or_insert(part, Floor {})
}

fn Search.reach(self, part: PartId) -> Span {
  @floors.value_at(part).example?.reach else panic("its floor was reached")
}

fn Search.floor_of_moves(self, parts: [PartId]) -> Int {
  parts.sum(part => @floors.value_at(part).moves)
}

// Gives the parts turns until each floor is settled, or there's a verdict before then.
fn Search.raise_floors(
  edit self,
  edit round: Round,
  parts: [PartId],
  measure: Measure,
  edit survey: Survey,
) -> Verdict? {
  claim follows_answers(old survey, survey)

  var is_paused = false
  loop {
    invariant follows_answers(old survey, survey)

    @steps.spend(parts.size)
    if not @allows_floors(edit round, parts, measure) { return :hopeless }
    if is_paused { return :undecided }

    open = parts.filter(part => not @floors.value_at(part).is_settled(measure))
    if open.is_empty() { return none }

    for part in open {
      invariant follows_answers(old survey, survey)

      if @advance_part(part, measure, edit survey) is :paused { is_paused = true }
    }
  }
}

// Returns whether a round would want a plan that adds just these floors to its draft.
fn Search.allows_floors(self, edit round: Round, parts: [PartId], measure: Measure) -> Bool {
  match measure {
    :moves => parts.all(part => @floors.value_at(part).moves < too_many_moves)
      and round.can_afford(@floor_of_moves(parts))
    :building_changes =>
      round.could_rank(parts.sum(part => @floors.value_at(part).building_changes))
  }
}

// Gives a part a turn at finding a way that costs just its floor. If there's none, the floor rises.
fn Search.advance_part(edit self, id: PartId, measure: Measure, edit survey: Survey) -> Stop {
  claim follows_answers(old survey, survey)

  var round = @part_round(id)
  if measure is :building_changes {
    round.aim_below(round.goal.cost_with(@floors.value_at(id).building_changes + 1))
  }

  stop = @resume(edit round, @pace.part_turn, edit survey)
  match stop {
    :draft_finished => @note_example(id, round)
    :paused => @floors.value_at(id).paused = Box.of(round)
    :round_over => match measure {
      :moves => @floors.value_at(id).moves = round.next_move_limit else too_many_moves
      :building_changes => @floors.value_at(id).building_changes += 1
    }
  }

  stop
}

// Returns a part's paused round, or else a new one, in which only further moves count.
fn Search.part_round(edit self, id: PartId) -> Round {
  if @floors.value_at(id).paused.take() is some(paused) { return paused.value }

  part = @floors.key_at(id)
  placed = part.placements.map(((booking, _)) => booking)
  var draft = Draft.new(placed.filter(booking => @graph.bookings[booking].home is none))
  for (booking, destination) in part.placements {
    draft.place(booking, @graph.bookings[booking].meeting.span, destination, 0, 0)
  }

  Round { goal: Goal { move_limit: @floors.value_at(id).moves, zone: part.zone }, draft }
}

// Keeps the way that a part's round has just found.
fn Search.note_example(edit self, id: PartId, round: Round) {
  part = @floors.key_at(id)
  var reach = part.zone.span
  for booking in round.draft.displaced_after(part.placements.size) {
    reach = reach.joined(@graph.bookings[booking].meeting.span)
  }

  building_changes = round.draft.building_changes
  @floors.value_at(id).example = Example { reach, building_changes }
  for fork in round.forks {
    choice = fork.need.choices[fork.tried_count - 1]
    @hints[fork.need.id] = fork.need.destinations[choice.at].room
  }
}
