// Finds the best plan for each of the best rooms that suit every date of a series. The rooms take
// turns, and each turn allows a room more moves or carries on where it was paused. So the easy
// rooms have plans before the others can use up the steps.

part of search

// Both lists are empty until a room's first turn, since enough of the rooms before it may be free.
type SeriesProgress { visits: List<Visit> = [], stages: List<Stage> = [] }

// The dates have to be in order of time, and not overlap.
pub fn best_series_plans(
  dates: [Meeting],
  options: Options,
  edit survey: Survey,
  pace: Pace = Pace {},
) -> Found {
  claim follows_answers(old survey, survey)
  claim if succeeds { is_ranked(result.plans, options.preferred_building) }
  claim if succeeds and not result.trouble.is_empty() {
    result.plans.is_empty() and not result.ran_out_of_steps and survey.gaps.is_empty()
  }

  try_until_current(:series, dates, options, pace, edit survey)
}

// Fills in `plans`, and returns the trouble if there are none.
fn Search.try_series(
  edit self,
  dates: [BookingId],
  options: Options,
  edit plans: Map<Text, Plan>,
  edit survey: Survey,
) -> List<Trouble> {
  claim follows_answers(old survey, survey)
  claim if succeeds { result.is_empty() or survey.gaps.is_empty() }

  @free_rooms(dates, options, edit plans, edit survey)
  if plans.is_empty() { @list_trouble(dates, edit survey) } else { [] }
}

// Keeps each room's best plan so far in `plans`, so that they outlast a search that's cut short.
fn Search.free_rooms(
  edit self,
  dates: [BookingId],
  options: Options,
  edit plans: Map<Text, Plan>,
  edit survey: Survey,
) {
  claim follows_answers(old survey, survey)

  suited = @suitable_rooms(dates, edit survey)
  var leaders = options.shortlist()
  var waiting = suited[0]
    .filter(room => suited.all(rooms => rooms.has(room)))
    .map(room => @candidate(room, leaders, SeriesProgress {}))

  var freed = List<Candidate<SeriesProgress>>(), are_turns_dear = false
  while not waiting.is_empty() {
    invariant follows_answers(old survey, survey)

    waiting.sort_by(candidate => candidate.turn_order())
    are_turns_dear = are_turns_dear or waiting.any(candidate => candidate.progress.has_kept_round())
    fewest_moves = waiting[0].fewest_moves
    var next = List<Candidate<SeriesProgress>>(), lap = Lap {}
    for candidate in take waiting {
      invariant follows_answers(old survey, survey)

      if not candidate.could_rank(leaders) { break }

      // Turns are dear for good once any room has had to keep a round. A room then waits for those
      // ahead of it, unless one of them is paused.
      if are_turns_dear and not lap.has_had_pause and candidate.fewest_moves > fewest_moves {
        @steps.spend(candidate.progress.stages.size)
        next.push(candidate)
        continue
      }

      var advanced = candidate
      if not @advance(edit advanced, dates, lap.turn(@pace), edit survey) { continue }
      lap.note_turn(was_paused: advanced.progress.is_paused())

      if whole_plan(advanced.progress.stages) is some(found) {
        plans[found.room.id] = found
        leaders.offer(found)
        freed.push(advanced)
      } else {
        next.push(advanced)
      }
    }

    waiting = next
  }

  // Changes of building are slow to rule out, so that's left until it's known where they matter.
  @improve_rooms(freed, options, edit plans, edit survey)
}

// Gives each freed room that could make the shortlist its plan with the fewest changes of building.
fn Search.improve_rooms(
  edit self,
  take freed: List<Candidate<SeriesProgress>>,
  options: Options,
  edit plans: Map<Text, Plan>,
  edit survey: Survey,
) {
  claim follows_answers(old survey, survey)

  var waiting = freed, leaders = options.shortlist()
  waiting.sort_by(candidate => candidate.turn_order())
  while not waiting.is_empty() {
    invariant follows_answers(old survey, survey)

    var lap = Lap {}
    for edit candidate in waiting {
      invariant follows_answers(old survey, survey)

      if not candidate.could_rank(leaders) { break }

      edit progress = candidate.progress
      for edit stage in progress.stages {
        invariant follows_answers(old survey, survey)

        if not stage.has_best_plan {
          @improve_stage(edit stage, progress.visits, lap.turn(@pace), edit survey)
        }
      }

      best = whole_plan(progress.stages) else panic("it was freed")
      plans[best.room.id] = best
      lap.note_turn(was_paused: progress.is_paused())
      if not progress.is_paused() { leaders.offer(best) }
    }

    waiting.retain(candidate => candidate.progress.is_paused() and candidate.could_rank(leaders))
  }
}

fn SeriesProgress.has_kept_round(self) -> Bool { @stages.any(stage => stage.round is not :nothing) }

fn SeriesProgress.is_paused(self) -> Bool { @stages.any(stage => stage.round is :paused(_)) }

// Rooms go in order of lowest cost, so once one couldn't make the shortlist, nor could the rest.
fn Candidate.turn_order(self) -> (Int, Bool) { (@fewest_moves, @is_elsewhere) }

// Returns the rooms that suit each date.
fn Search.suitable_rooms(edit self, dates: [BookingId], edit survey: Survey) -> List<Set<RoomId>> {
  claim follows_answers(old survey, survey)

  var suited = List<Set<RoomId>>()
  for date in dates {
    suited.push(Set.of(@graph.suitable_rooms(date, edit survey, edit @steps)))
  }

  suited
}

// Returns none if the room has a pinned meeting in any date's way, or couldn't be read for one.
fn Search.visits(edit self, dates: [BookingId], room: RoomId, edit survey: Survey) -> List<Visit>? {
  claim follows_answers(old survey, survey)

  var visits = List<Visit>()
  for date in dates {
    destination = try @graph.destination(@graph.bookings[date], room, edit survey, edit @steps)
    visits.push(Visit { date, destination })
  }

  visits
}

// Gives a room its turn, and returns false if it can't be freed.
fn Search.advance(
  edit self,
  edit candidate: Candidate<SeriesProgress>,
  dates: [BookingId],
  turn: Int,
  edit survey: Survey,
) -> Bool {
  claim follows_answers(old survey, survey)

  edit progress = candidate.progress
  if progress.visits.is_empty() {
    progress.visits = @visits(dates, candidate.room, edit survey) else return false
    progress.stages = @first_stages(progress.visits)
  }

  @steps.spend(progress.stages.size)
  for edit stage in progress.stages {
    if stage.plan is none and not @advance_stage(edit stage, progress.visits, turn, edit survey) {
      return false
    }
  }

  progress.stages = merged(replace(edit progress.stages, []))
  candidate.fewest_moves = progress.stages.sum(stage => stage.fewest_moves)
  true
}
