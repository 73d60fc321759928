// Finds the best plans for a single meeting. Several of them may be for the same room.

part of search

pub fn best_plans(
  request: Meeting,
  options: Options,
  edit survey: Survey,
  pace: Pace = Pace {},
) -> Found {
  claim follows_answers(old survey, survey)
  claim if succeeds { is_ranked(result.plans, options.preferred_building) }

  try_until_current(:meeting, [request], options, pace, edit survey)
}

type MeetingProgress {
  visits: [Visit; 1],
  round: KeptRound = :nothing,
  has_offered_every_plan: Bool = false,
}

// The rooms that might need the fewest moves take turns, and no other has one until they're done.
// So a slow room doesn't hide a plan with as many moves, and none with fewer is ever skipped.
fn Search.try_meeting(
  edit self,
  request: BookingId,
  edit shortlist: Shortlist,
  edit survey: Survey,
) {
  claim follows_answers(old survey, survey)
  claim shortlist.preferred_building == (old shortlist).preferred_building

  var waiting = @meeting_candidates(request, shortlist, edit survey)
  while waiting.map(candidate => candidate.fewest_moves).min() is some(move_limit) {
    invariant follows_answers(old survey, survey)

    @steps.spend(waiting.size)
    var lap = Lap {}
    for edit candidate in waiting {
      invariant follows_answers(old survey, survey)

      if candidate.fewest_moves > move_limit or not candidate.could_rank(shortlist) { continue }

      edit progress = candidate.progress
      goal = Goal { move_limit, is_elsewhere: candidate.is_elsewhere }
      var round = progress.round.take_round() else @new_round(progress.visits, goal)
      if not @offer_plans(edit round, lap.turn(@pace), edit shortlist, edit survey) {
        progress.round = :paused(Box.of(round))
      } else if round.deepen() {
        candidate.fewest_moves = round.goal.move_limit
        progress.round = @kept_if_hard(round)
      } else {
        progress.has_offered_every_plan = true
      }

      lap.note_turn(was_paused: progress.round is :paused(_))
    }

    waiting.retain(
      candidate => not candidate.progress.has_offered_every_plan and candidate.could_rank(shortlist)
    )
  }
}

// Returns the rooms that the new meeting might have, the easiest first. There are none if the
// bounds show that the campus is too full for it.
fn Search.meeting_candidates(
  edit self,
  request: BookingId,
  shortlist: Shortlist,
  edit survey: Survey,
) -> List<Candidate<MeetingProgress>> {
  claim follows_answers(old survey, survey)

  var round = Round { goal: Goal { move_limit: 0 }, draft: Draft.new([request]) }
  loop {
    if @promising_needs(edit round, edit survey) is some([need]) {
      return need.choices.map(choice => {
        destination = need.destinations[choice.at]
        progress = MeetingProgress { visits: [Visit { date: request, destination }] }
        var candidate = @candidate(destination.room, shortlist, progress)
        candidate.fewest_moves = max(choice.extra_moves, round.goal.move_limit)
        candidate
      })
    }

    if not round.deepen() { return [] }
  }
}
