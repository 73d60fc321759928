// A round tries each way to finish a draft within a limit on moves. It keeps its own place, so it
// can stop at any draft and carry on later.

part of search

type Round {
  goal: Goal,
  draft: Draft,
  // The choices that led to the draft, the earliest first.
  forks: List<Fork> = [],
  // Whether it has looked at its first draft, which no fork leads to.
  has_begun: Bool = false,
  // The fewest moves that a draft needed, of those that were over the limit.
  next_move_limit: Int? = none,
  // If this is set, it counts how often each meeting has run out of choices, and the round places
  // the worst of them first. A dead end then isn't met again for each way to place the others.
  dead_ends: Map<BookingId, Int>? = none,
  // The steps that it has spent on its own drafts, at every limit. The next two go by this clock.
  steps_spent: Int = 0,
  split_timer: SplitTimer = SplitTimer {},
  probe: Probe = Probe {},
}

// Which finished drafts a round wants.
data Goal {
  move_limit: Int,
  // If this is set, the round is for just some of the time.
  zone: Zone? = none,
  // If this is set, the round only wants plans that cost less.
  cost_to_beat: Cost? = none,
  // The same as its candidate's. It's only needed if `cost_to_beat` may be another room's.
  is_elsewhere: Bool = false,
}

// Returns the cost of a plan that has all the moves that are allowed.
fn Goal.cost_with(self, building_changes: Int) -> Cost {
  Cost { moves: @move_limit, is_elsewhere: @is_elsewhere, building_changes }
}

// A meeting whose choices are being tried.
type Fork {
  need: Need,
  tried_count: Int = 0,
  // How the round stood before the first of them.
  placed_count: Int,
  next_move_limit: Int?,
  longest_way_out: Int,
  was_split: Bool = false,
}

// A new meeting, and the bookings that are in its way in one room.
data Visit { date: BookingId, destination: Destination }

// Returns a new round with these dates already in their room.
fn Search.new_round(edit self, visits: [Visit], goal: Goal) -> Round {
  @steps.spend(visits.sum(visit => 1 + visit.destination.occupants.size))
  var round = Round { goal, draft: Draft.new(visits.map(visit => visit.date)) }
  for visit in visits {
    span = @graph.bookings[visit.date].meeting.span
    extra_moves = round.extra_moves(visit.destination, @graph)
    round.draft.place(visit.date, span, visit.destination, extra_moves, 0)
  }

  round
}

type Stop = draft_finished | round_over | paused

// Carries a round on to its next finished draft, but pauses once it has had `turn` steps.
// allow(may-not-terminate): a round that runs inside another has less time to cover, or no limit.
fn Search.resume(edit self, edit round: Round, turn: Int, edit survey: Survey) -> Stop {
  claim follows_answers(old survey, survey)

  turn_end = @steps.left - turn
  while @steps.left > turn_end {
    invariant follows_answers(old survey, survey)

    if @is_impossible(edit round, edit survey) {
      round.next_move_limit = none
      return :round_over
    }

    if @should_split(round) { @back_out(edit round, edit survey) }
    if not round.next_draft(@graph) { return :round_over }

    start = @steps.left
    promising = @promising_needs(edit round, edit survey)
    round.steps_spent += start - @steps.left
    needs = take promising else continue
    longest_way_out = needs.map(need => need.way_out).max() else 0
    var need = round.most_constrained(take needs) else return :draft_finished
    if @hints.get(need.id) is some(room) { need.try_first(room) }

    placed_count = round.draft.placed_count()
    round.forks.push(Fork {
      need,
      placed_count,
      next_move_limit: round.next_move_limit,
      longest_way_out,
    })
  }

  :paused
}

// Returns the meeting with the fewest free rooms, so that a dead end shows early. The others are
// dropped, or each fork would hold its own list of them.
fn Round.most_constrained(self, take needs: List<Need>) -> Need? {
  at = try needs.find_min_by(need => {
    dead_end_count = @dead_ends?.get(need.id) else 0
    (-dead_end_count, need.free_room_count(), need.choice_count)
  })

  needs.swap_remove(at)
}

// Makes the next choice of the latest fork that has one. If none has, it returns false, and leaves
// the draft as it began.
fn Round.next_draft(edit self, graph: Graph) -> Bool {
  if not replace(edit @has_begun, true) { return @can_afford(0) and @could_rank(0) }

  while not @forks.is_empty() {
    at = @forks.size - 1
    @draft.undo_to(@forks[at].placed_count)
    id = @forks[at].need.id
    choice = @forks[at].need.choices.get(@forks[at].tried_count) else {
      if edit @dead_ends is some(counts) { counts.increment(id) }
      @forks.pop()
      @split_timer.has_turned_back = true
      continue
    }

    @forks[at].tried_count += 1
    if @can_afford(choice.extra_moves) and @could_rank(choice.extra_changes) {
      destination = @forks[at].need.destinations[choice.at]
      span = graph.bookings[id].meeting.span
      @draft.place(id, span, destination, choice.extra_moves, choice.extra_changes)
      return true
    }
  }

  false
}

// A fork that survived being split may not if plans have to cost less.
fn Round.aim_below(edit self, cost_to_beat: Cost?) {
  if cost_to_beat == @goal.cost_to_beat { return }

  @goal.cost_to_beat = cost_to_beat
  for edit fork in @forks { fork.was_split = false }
}

// Starts a round that's over again, with the next limit. Returns false if that would find no more.
fn Round.deepen(edit self) -> Bool {
  @goal.move_limit = @next_move_limit.take() else return false
  @has_begun = false
  true
}

// Returns how many more moves it would count for if this booking lost its room.
fn Round.moves_for(self, id: BookingId, graph: Graph) -> Int {
  if @draft.has_displaced(id) { return 0 }

  zone = @goal.zone else return 1
  zone.moves_for(graph.bookings[id].meeting.span)
}

fn Round.extra_moves(self, destination: Destination, graph: Graph) -> Int {
  destination.occupants.sum(id => @moves_for(id, graph))
}

// Returns whether this round allows so many more moves. If not, a later round will.
fn Round.can_afford(edit self, extra_moves: Int) -> Bool {
  moves = @draft.moves + extra_moves
  if moves > @goal.move_limit { @next_move_limit = min(@next_move_limit else moves, moves) }
  moves <= @goal.move_limit
}

fn Round.spare_moves(self) -> Int { @goal.move_limit - @draft.moves }

// Returns whether this round would want a plan with so many more changes of building.
fn Round.could_rank(self, extra_changes: Int) -> Bool {
  to_beat = @goal.cost_to_beat else return true
  @goal.cost_with(@draft.building_changes + extra_changes).is_below(to_beat)
}
