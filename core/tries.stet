// Runs either kind of search, and starts it over if what it has read turns out to be outdated. Each
// start is a *try*.

part of search

type Kind = meeting | series

// The plans that a try has found so far. They're kept outside it, in case it's cut short.
type Finds =
  | meeting(Shortlist)
  // Each room's best plan, by the room's ID.
  | series(Map<Text, Plan>)

spec fn Finds.ranks_by(self, options: Options) -> Bool {
  if self is :meeting(shortlist) { shortlist.preferred_building == options.preferred_building }
}

fn try_until_current(
  kind: Kind,
  requests: [Meeting],
  options: Options,
  pace: Pace,
  edit survey: Survey,
) -> Found {
  claim follows_answers(old survey, survey)
  claim if succeeds { is_ranked(result.plans, options.preferred_building) }
  claim if succeeds and not result.trouble.is_empty() {
    result.plans.is_empty() and not result.ran_out_of_steps and survey.gaps.is_empty()
  }

  var search = Search.new(options, pace, survey.caller)
  ids = requests.map(request => search.graph.request_id(request))

  // The plans of earlier tries, in case the steps run out before they're found again.
  var earlier = List<Plan>()

  // Each retry follows a room being set aside, or a failed read being made good, which happen once.
  loop {
    invariant follows_answers(old survey, survey)

    var finds = Finds.new(kind, options)
    trouble = search.try_once(ids, options, edit finds, edit survey) catch problem {
      match problem {
        Outdated(_) => {
          earlier.append(finds.plans())
          search.forget_calendars()
          continue
        }
        OutOfSteps(_) => {
          return Found { plans: finds.best_with(earlier, options, survey), ran_out_of_steps: true }
        }
        Canceled(canceled) => fail canceled
      }
    }

    if not trouble.is_empty() { return Found { plans: [], ran_out_of_steps: false, trouble } }
    return Found { plans: finds.best_with([], options, survey), ran_out_of_steps: false }
  }
}

// Fills in `finds`, and returns the trouble if a series has no plan.
fn Search.try_once(
  edit self,
  requests: [BookingId],
  options: Options,
  edit finds: Finds,
  edit survey: Survey,
) -> List<Trouble> {
  claim follows_answers(old survey, survey)
  claim if (old finds).ranks_by(options) { finds.ranks_by(options) }
  claim if succeeds { result.is_empty() or survey.gaps.is_empty() }

  match edit finds {
    :meeting(shortlist) => {
      @try_meeting(requests[0], edit shortlist, edit survey)
      []
    }
    :series(plans) => @try_series(requests, options, edit plans, edit survey)
  }
}

fn Finds.new(kind: Kind, options: Options) -> Finds {
  match kind {
    :meeting => :meeting(options.shortlist())
    :series => :series(Map())
  }
}

fn Finds.plans(take self) -> List<Plan> {
  match take self {
    :meeting(shortlist) => shortlist.best_first()
    :series(plans) => plans.values()
  }
}

// Returns the best of these plans and of earlier tries' plans, leaving out those that are outdated.
fn Finds.best_with(
  take self,
  take earlier: List<Plan>,
  options: Options,
  survey: Survey,
) -> List<Plan> {
  claim if (old self).ranks_by(options) { is_ranked(result, options.preferred_building) }

  // One try's shortlist is already the answer, and may be very long.
  is_meeting = self is :meeting(_)
  if is_meeting and earlier.is_empty() { return @plans() }

  var plans = earlier
  plans.append(@plans())
  plans.retain(found => not found.versions.any(named => survey.set_aside.has(named.room)))
  if is_meeting { best_once_each(plans, options) } else { best_for_each_room(plans, options) }
}

// Returns the best plans, without those that a later try found again.
fn best_once_each(take plans: List<Plan>, options: Options) -> List<Plan> {
  var shortlist = options.shortlist(), seen = Set<(Text, List<Move>)>()
  for found in take plans {
    // Two tries may list the same moves in different orders.
    moves = found.moves.sorted_by(
      move => (move.from.id, move.meeting.id, move.meeting.span.start, move.meeting.span.end)
    )
    if seen.add((found.room.id, moves)) { shortlist.offer(found) }
  }

  shortlist.best_first()
}

// Returns the best plans, with at most one for each room.
fn best_for_each_room(take plans: List<Plan>, options: Options) -> List<Plan> {
  var shortlist = options.shortlist(), seen = Set<Text>()
  ranking.sort_by_cost(edit plans, options.preferred_building)
  for found in take plans {
    if seen.add(found.room.id) { shortlist.offer(found) }
  }

  shortlist.best_first()
}
