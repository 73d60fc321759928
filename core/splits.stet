// Bounds a draft by searching its stretches of time apart. If one long meeting displaces eight
// short ones, a round would meet each dead end of one hour again for every way to free the others.
//
// Any way to finish the draft also finishes each of its parts (zones.stet), and no booking counts
// in two parts. So it takes at least the sum of their fewest moves. If a round can afford no more
// than that, each part has just its fewest, so their fewest changes of building add up too.
// Splitting only rules drafts out, and it's still the round that finds plans.

part of search

// What it costs to copy a placement.
const steps_per_copy = 10

// `back_out` may copy the draft once for each of its meetings, so its work grows with the square of
// the draft's size. That square, times this, counts as waste even if splitting has always helped.
// At the default patience, a round then waits for about as many steps as the copies could cost, so
// they can't swamp the search of a large draft.
const waste_per_size_squared = 2

// If a draft's parts were separate, splitting will find out any later draft with a bad choice in
// one of them. So only one in this many of its steps counts as wasted, and it's soon tried again.
// At the default patience, the round then waits for as many steps as the split took.
const separate_split_discount = 4

type Verdict =
  // The draft can't lead to a plan that the round wants.
  | hopeless
  // Its waiting meetings are all at one time.
  | one_part
  // Each part can do its best and leave the others alone.
  | separate
  // The parts depend on each other, however it's split.
  | tangled
  // A part needs more than its turn.
  | undecided

// What a round keeps, to tell when it should try splitting.
type SplitTimer {
  // Whether any fork has run out of choices. Until then, there's nothing to save by splitting.
  has_turned_back: Bool = false,
  // The round's `steps_spent` when it last tried.
  last_try_at: Int = 0,
}

// Splitting is slow and reads more calendars, so a round waits until its drafts have cost several
// times as much as a split might waste. The less that splitting has helped, the longer it waits.
fn Search.should_split(self, round: Round) -> Bool {
  size = round.draft.size()
  likely_waste = @wasted_on_splits + waste_per_size_squared * size * size
  round.split_timer.has_turned_back
    and round.steps_spent - round.split_timer.last_try_at >= @pace.patience * likely_waste
}

// Splits the drafts that led to this one, the earliest first, and abandons any that's hopeless.
fn Search.back_out(edit self, edit round: Round, edit survey: Survey) {
  claim follows_answers(old survey, survey)

  round.split_timer.last_try_at = round.steps_spent
  start = @steps.left
  for at in 0..round.forks.size {
    if round.forks[at].was_split { continue }
    if start - @steps.left > @pace.long_turn { return }

    @steps.spend(steps_per_copy * round.draft.size())
    var earlier = round.before_fork(at)
    verdict = @split(edit earlier, edit survey)
    round.forks[at].was_split = verdict is not :undecided
    match verdict {
      :hopeless => {
        round.draft = earlier.draft
        round.next_move_limit = earlier.next_move_limit
        round.forks.truncate(at)
        @wasted_on_splits = 0
        return
      }
      :one_part => {}
      :separate => @wasted_on_splits = (start - @steps.left) / separate_split_discount
      :tangled | :undecided => {
        @wasted_on_splits = start - @steps.left
        return
      }
    }
  }
}

// Returns the round as it stood when it came to a fork, less its earlier forks.
fn Round.before_fork(self, at: Int) -> Round {
  var draft = copy @draft
  draft.undo_to(@forks[at].placed_count)
  Round { goal: @goal, draft, next_move_limit: @forks[at].next_move_limit }
}

// A draft that's been cut into parts.
type Split {
  // They're in order of time.
  parts: List<PartId>,
  // The reach of each part whose example moves a crosser.
  reaches: List<Span> = [],
}

fn Split.is_crossed_at(self, cut: Time) -> Bool {
  @reaches.any(reach => reach.start < cut < reach.end)
}

// Splits a draft as finely as it can, and then merges the parts that reach into each other, and
// tries again.
fn Search.split(edit self, edit round: Round, edit survey: Survey) -> Verdict {
  claim follows_answers(old survey, survey)

  var cuts = cuts_between(round.draft.waiting().map(id => @graph.bookings[id].meeting.span))
  if cuts.is_empty() { return :one_part }

  while not cuts.is_empty() {
    invariant follows_answers(old survey, survey)

    var split = @cut_draft(round, cuts)
    if @add_up_floors(edit round, edit split, edit survey) is some(verdict) { return verdict }
    if not cuts.any(cut => split.is_crossed_at(cut)) { return :separate }
    cuts.retain(cut => not split.is_crossed_at(cut))
  }

  :tangled
}

// Returns parts in which crossers count for nothing.
fn Search.cut_draft(edit self, round: Round, cuts: [Time]) -> Split {
  whole = round.goal.whole_zone()
  var parts = List<PartId>()
  for span in whole.span.cut_at(cuts) {
    parts.push(@part_id(round.draft, Zone { ..whole, span, counted: span }))
  }

  Split { parts }
}

// Returns none if the parts' floors are settled, and don't rule the draft out.
fn Search.add_up_floors(
  edit self,
  edit round: Round,
  edit split: Split,
  edit survey: Survey,
) -> Verdict? {
  claim follows_answers(old survey, survey)

  verdict = @raise_floors(edit round, split.parts, :moves, edit survey)
    else @count_crossers(edit round, edit split, edit survey)
  if verdict is not none { return verdict }

  // With a move to spare, a part could use it to change fewer buildings than its floor.
  if round.goal.cost_to_beat is none or @floor_of_moves(split.parts) != round.spare_moves() {
    return none
  }

  @raise_floors(edit round, split.parts, :building_changes, edit survey)
}

// Has each part that leans on crossers try counting those that no earlier part does, and keeps that
// wider count if it raises the part's floor. It also fills in the reaches.
fn Search.count_crossers(
  edit self,
  edit round: Round,
  edit split: Split,
  edit survey: Survey,
) -> Verdict? {
  claim follows_answers(old survey, survey)

  var uncounted = round.goal.whole_zone().counted
  for at in 0..split.parts.size {
    invariant follows_answers(old survey, survey)

    narrow = split.parts[at]
    zone = @floors.key_at(narrow).zone
    if @reach(narrow) == zone.span { continue }

    wide = @part_id(round.draft, Zone { ..zone, counted: uncounted })
    split.parts[at] = wide
    if @raise_floors(edit round, split.parts, :moves, edit survey) is some(verdict) {
      return verdict
    }

    split.reaches.push(@reach(wide))
    if @floors.value_at(wide).moves > @floors.value_at(narrow).moves {
      uncounted.start = zone.span.end
    } else {
      split.parts[at] = narrow
    }
  }

  none
}

fn Goal.whole_zone(self) -> Zone { @zone else Zone.around(all_time) }
