// Cuts a series into stages that are searched apart. Searched together, each dead end in one week
// would be met again for every way to free the other weeks. zones.stet explains the terms.
//
// A stage's zone ends halfway to the next stage. The stage first finds its fewest moves if crossers
// count for nothing. A real plan has at least that many in the zone, and one more for each crosser
// that it moves. If each stage can do as well and move no crosser, their best such plans are
// together the best there is. A stage that can't is merged with those that the crossers reach.

part of search

type Stage {
  // Its dates, as positions in the series.
  start: Int,
  end: Int,
  zone: Span,
  // Covers the zone, and any crossers that the stage can't do without.
  reach: Span,
  // No plan moves fewer of the bookings that are all in the zone.
  fewest_moves: Int = 0,
  // Has just that many moves and no crosser, though another may change fewer buildings.
  plan: Plan? = none,
  has_best_plan: Bool = false,
  // Covers the crossers of a way to have just that many, while it looks for a way with none.
  loose_reach: Span? = none,
  round: KeptRound = :nothing,
}

// Returns a stage for each date, apart from those that a booking in their way joins together.
fn Search.first_stages(self, visits: [Visit]) -> List<Stage> {
  spans = visits.map(visit => @graph.bookings[visit.date].meeting.span)
  var stages = List<Stage>()
  for at, zone in all_time.cut_at(cuts_between(spans)) {
    var reach = zone
    for id in visits[at].destination.occupants {
      reach = reach.joined(@graph.bookings[id].meeting.span)
    }

    stages.push(Stage { start: at, end: at + 1, zone, reach })
  }

  merged(stages)
}

// Merges stages until none reaches into another's zone.
fn merged(take stages: List<Stage>) -> List<Stage> {
  var apart = List<Stage>()
  for next in take stages {
    var stage = next
    while apart.last() is some(last) and last.reach.overlaps(stage.reach) {
      stage = Stage {
        start: last.start,
        end: stage.end,
        zone: last.zone.joined(stage.zone),
        reach: last.reach.joined(stage.reach),
        fewest_moves: last.fewest_moves + stage.fewest_moves,
      }

      apart.pop()
    }

    apart.push(stage)
  }

  apart
}

// Gives a stage a turn, which finds it a plan, raises its fewest moves, extends its reach or is
// paused. Returns false if it has no plan.
fn Search.advance_stage(
  edit self,
  edit stage: Stage,
  all: [Visit],
  turn: Int,
  edit survey: Survey,
) -> Bool {
  claim follows_answers(old survey, survey)

  loop {
    var round = @stage_round(edit stage, all, allows_crossers: stage.loose_reach is none)
    match @resume(edit round, turn, edit survey) {
      :paused => stage.round = :paused(Box.of(round))
      :round_over => if stage.loose_reach.take() is some(reach) {
        stage.reach = reach
      } else {
        if not round.deepen() { return false }
        stage.fewest_moves = round.goal.move_limit
        stage.round = @kept_if_hard(round)
      }
      :draft_finished => {
        found = round.draft.plan(@graph, survey)
        @steps.spend(steps_to_make(found))

        var reach = stage.zone
        for move in found.moves { reach = reach.joined(move.meeting.span) }
        if reach != stage.zone {
          stage.loose_reach = reach
          continue
        }

        stage.plan = found
      }
    }

    return true
  }
}

// Gives a stage that has a plan a turn at finding one with fewer changes of building.
fn Search.improve_stage(
  edit self,
  edit stage: Stage,
  all: [Visit],
  turn: Int,
  edit survey: Survey,
) {
  claim follows_answers(old survey, survey)

  var round = @stage_round(edit stage, all, allows_crossers: false), best = Shortlist.new(1, "")
  best.offer(stage.plan.take() else panic("its room was freed"))
  stage.has_best_plan = @offer_plans(edit round, turn, edit best, edit survey)
  stage.plan = best.best_first()[0]
  if not stage.has_best_plan { stage.round = :paused(Box.of(round)) }
}

// Returns a stage's kept round, or else a new one.
fn Search.stage_round(edit self, edit stage: Stage, all: [Visit], allows_crossers: Bool) -> Round {
  if stage.round.take_round() is some(kept) { return kept }

  zone = Zone {
    ..Zone.around(stage.zone),
    fence: if allows_crossers { all_time } else { stage.zone },
  }

  @new_round(all[stage.start..stage.end], Goal { move_limit: stage.fewest_moves, zone })
}

// Returns the stages' plans as one, or none if any has no plan yet.
fn whole_plan(stages: [Stage]) -> Plan? {
  var moves = List<Move>(), versions = Set<CalendarVersion>()
  for stage in stages {
    found = try stage.plan
    moves.extend(found.moves)
    versions.extend(found.versions)
  }

  Plan { room: try stages[0].plan?.room, moves, versions: versions.keys() }
}
