// Bounds a draft by searching its stretches of time apart. If one long meeting displaces eight
// short ones, a round would meet each dead end of one hour again for every way to free the others.
//
// A *part* is what a draft leaves to do in one zone. Any way to finish the draft also finishes each
// part, and no booking counts in two parts. So it takes at least the sum of their fewest moves. If
// a round can afford no more than that, each part has just its fewest, so their fewest changes of
// building add up too. Splitting only rules drafts out, and it's still the round that finds plans.

part of search

// What it costs to copy a placement, and to start on a part and keep what's learned of it.
const steps_per_copy = 10
const steps_per_part = 500

data Part { zone: Zone, placements: List<(BookingId, Destination)> }

// The least that it can take to finish a part, as far as is known.
type Floor {
  moves: Int = 0,
  // Of the ways with just that many moves.
  building_changes: Int = 0,
  // The best of those ways that has been found.
  example: Example? = none,
  paused: Box<Round>? = none,
}

// `reach` covers the zone, and all that the way displaces.
data Example { reach: Span, building_changes: Int }

// A position in `Search.floors`.
type PartId = Int

type Verdict =
  // The draft can't lead to a plan that the round wants.
  | hopeless
  // Its waiting meetings are all at one time.
  | one_part
  // Each part can do its best and leave the others alone.
  | separate
  // The parts depend on each other, however it's split.
  | tangled
  // A part needs more than its turn.
  | undecided

// What a round keeps, to tell when it should try splitting.
type SplitTimer {
  // Whether any fork has run out of choices. Until then, there's nothing to save by splitting.
  has_turned_back: Bool = false,
  // The round's `steps_spent` when it last tried.
  last_try_at: Int = 0,
}

// Splitting is slow and reads more calendars, so a round only tries it once it's proving hard. The
// less that splitting has helped, the longer it waits.
fn Search.should_split(self, round: Round) -> Bool {
  size = round.draft.size()
  round.split_timer.has_turned_back
    and round.steps_spent - round.split_timer.last_try_at
      >= @pace.patience * (@wasted_on_splits + 2 * size * size)
}

// Splits the drafts that led to this one, the earliest first, and abandons any that's hopeless.
fn Search.back_out(edit self, edit round: Round, edit survey: Survey) {
  claim follows_answers(old survey, survey)

  round.split_timer.last_try_at = round.steps_spent
  start = @steps.left
  for at in 0..round.forks.size {
    if round.forks[at].was_split { continue }
    if start - @steps.left > @pace.long_turn { return }

    @steps.spend(steps_per_copy * round.draft.size())
    var earlier = round.before_fork(at)
    verdict = @split(edit earlier, edit survey)
    round.forks[at].was_split = verdict is not :undecided
    match verdict {
      :hopeless => {
        round.draft = earlier.draft
        round.next_move_limit = earlier.next_move_limit
        round.forks.truncate(at)
        @wasted_on_splits = 0
        return
      }
      :one_part => {}

      // A later draft with a bad choice in one part would be found out, so it's soon tried again.
      :separate => @wasted_on_splits = (start - @steps.left) / 4
      :tangled | :undecided => {
        @wasted_on_splits = start - @steps.left
        return
      }
    }
  }
}

// Returns the round as it stood when it came to a fork, less its earlier forks.
fn Round.before_fork(self, at: Int) -> Round {
  var draft = copy @draft
  draft.undo_to(@forks[at].placed_count)
  Round { goal: @goal, draft, next_move_limit: @forks[at].next_move_limit }
}

// Splits a draft as finely as it can, and then more coarsely where the parts reach into each other.
fn Search.split(edit self, edit round: Round, edit survey: Survey) -> Verdict {
  claim follows_answers(old survey, survey)

  var cuts = cuts_between(round.draft.waiting().map(id => @graph.bookings[id].meeting.span))
  if cuts.is_empty() { return :one_part }

  whole = round.goal.zone else Zone.around(all_time)
  while not cuts.is_empty() {
    invariant follows_answers(old survey, survey)

    var parts = List<PartId>()
    for span in whole.span.cut_at(cuts) {
      parts.push(@part_id(round.draft, Zone { ..whole, span, counted: span }))
    }

    if @raise_moves(edit round, parts, edit survey) is some(verdict) { return verdict }

    // A part that leans on crossers tries counting those that no earlier part does.
    var uncounted = whole.counted, reaches = List<Span>()
    for at in 0..parts.size {
      invariant follows_answers(old survey, survey)

      (narrow, zone) = (parts[at], @floors.key_at(parts[at]).zone)
      if @reach(narrow) == zone.span { continue }

      parts[at] = @part_id(round.draft, Zone { ..zone, counted: uncounted })
      if @raise_moves(edit round, parts, edit survey) is some(verdict) { return verdict }

      reaches.push(@reach(parts[at]))
      if @floors.value_at(parts[at]).moves > @floors.value_at(narrow).moves {
        uncounted.start = zone.span.end
      } else {
        parts[at] = narrow
      }
    }

    if round.goal.cost_to_beat is not none
        and parts.sum(part => @floors.value_at(part).moves) == round.spare_moves()
        and @raise_changes(round, parts, edit survey) is some(verdict) {
      return verdict
    }

    cut_count = cuts.size
    cuts.retain(cut => not reaches.any(reach => reach.start < cut < reach.end))
    if cuts.size == cut_count { return :separate }
  }

  :tangled
}

// A placement leaves most parts as they were, so what's known of each is kept for later drafts.
fn Search.part_id(edit self, draft: Draft, zone: Zone) -> PartId {
  @steps.spend(steps_per_copy * draft.size())
  part = Part { zone, placements: draft.placements_during(zone.span, @graph) }
  if @floors.position(part) is some(known) { return known }

  @steps.spend(steps_per_part)
  @floors.position_or_insert(part, Floor {})
}

fn Search.reach(self, part: PartId) -> Span {
  @floors.value_at(part).example?.reach else panic("its floor was reached")
}

// Gives the parts turns until each has an example, or there's a verdict before then.
fn Search.raise_moves(
  edit self,
  edit round: Round,
  parts: [PartId],
  edit survey: Survey,
) -> Verdict? {
  claim follows_answers(old survey, survey)

  var is_paused = false
  loop {
    invariant follows_answers(old survey, survey)

    @steps.spend(parts.size)
    if parts.any(part => @floors.value_at(part).moves >= too_many_moves) { return :hopeless }
    if not round.can_afford(parts.sum(part => @floors.value_at(part).moves)) { return :hopeless }
    if is_paused { return :undecided }

    open = parts.filter(part => @floors.value_at(part).example is none)
    if open.is_empty() { return none }

    for part in open {
      invariant follows_answers(old survey, survey)

      var inner = @part_round(part)
      stop = @resume(edit inner, @pace.part_turn, edit survey)
      match stop {
        :draft_finished => @note_example(part, inner)
        :round_over => @floors.value_at(part).moves = inner.next_move_limit else too_many_moves
        :paused => @floors.value_at(part).paused = Box.of(inner)
      }

      is_paused = is_paused or stop is :paused
    }
  }
}

// Does the same, until each example has the fewest changes of building that it could.
fn Search.raise_changes(edit self, round: Round, parts: [PartId], edit survey: Survey) -> Verdict? {
  claim follows_answers(old survey, survey)

  var is_paused = false
  loop {
    invariant follows_answers(old survey, survey)

    @steps.spend(parts.size)
    changes = parts.sum(part => @floors.value_at(part).building_changes)
    if not round.could_rank(changes) { return :hopeless }
    if is_paused { return :undecided }

    open = parts.filter(part => @floors.value_at(part).could_change_fewer())
    if open.is_empty() { return none }

    for part in open {
      invariant follows_answers(old survey, survey)

      var inner = @part_round(part)
      building_changes = @floors.value_at(part).building_changes + 1
      inner.aim_below(inner.goal.cost_with(building_changes))
      stop = @resume(edit inner, @pace.part_turn, edit survey)
      match stop {
        :draft_finished => @note_example(part, inner)
        :round_over => @floors.value_at(part).building_changes = building_changes
        :paused => @floors.value_at(part).paused = Box.of(inner)
      }

      is_paused = is_paused or stop is :paused
    }
  }
}

fn Floor.could_change_fewer(self) -> Bool {
  @example is some(example) and example.building_changes > @building_changes
}

// Returns a part's paused round, or else a new one, in which only further moves count.
fn Search.part_round(edit self, id: PartId) -> Round {
  if @floors.value_at(id).paused.take() is some(paused) { return paused.value }

  part = @floors.key_at(id)
  placed = part.placements.map(((booking, _)) => booking)
  var draft = Draft.new(placed.filter(booking => @graph.bookings[booking].home is none))
  for (booking, destination) in part.placements {
    draft.place(booking, @graph.bookings[booking].meeting.span, destination, 0, 0)
  }

  Round { goal: Goal { move_limit: @floors.value_at(id).moves, zone: part.zone }, draft }
}

// Keeps the way that a part's round has just found.
fn Search.note_example(edit self, id: PartId, round: Round) {
  part = @floors.key_at(id)
  var reach = part.zone.span
  for booking in round.draft.displaced_after(part.placements.size) {
    reach = reach.joined(@graph.bookings[booking].meeting.span)
  }

  building_changes = round.draft.building_changes
  @floors.value_at(id).example = Example { reach, building_changes }
  for fork in round.forks {
    choice = fork.need.choices[fork.tried_count - 1]
    @hints[fork.need.id] = fork.need.destinations[choice.at].room
  }
}
