// Splits a series into stages that are searched apart. Searched together, each dead end in one week
// would be met again for every way to free the other weeks.
//
// Each stage has a zone of time, which ends halfway to the next stage. A *crosser* is a booking
// that isn't all in one zone. Stages only affect each other through crossers, whether by sharing a
// move, by competing for a room or by lengthening a chain.
//
// So a stage first finds its fewest moves if crossers count for nothing, and all that's outside its
// zone is ignored. A real plan has at least that many in the zone, and one more for each crosser
// that it moves. If each stage can do as well and move no crosser, their best such plans are
// together the best there is. A stage that can't is merged with those that the crossers reach.

part of search

data Zone { span: Span, moves_per_crosser: Int }

type Stage {
  // Its dates, as positions in the series.
  start: Int,
  end: Int,
  zone: Span,
  // Covers the zone, and any crossers that the stage can't do without.
  reach: Span,
  // No plan moves fewer of the bookings that are all in the zone.
  fewest_moves: Int = 0,
  // Has just that many moves and no crosser, though another may change fewer buildings.
  plan: Plan? = none,
}

// Returns a stage for each date, apart from those that a booking in their way joins together.
fn Search.first_stages(self, visits: [Visit]) -> List<Stage> {
  spans = visits.map(visit => @graph.bookings[visit.date].meeting.span)
  var stages = List<Stage>(), start = Time.min_value()
  for at, visit in visits {
    end = if spans.get(at + 1) is some(next) {
      spans[at].end + (next.start - spans[at].end) / 2
    } else {
      Time.max_value()
    }

    zone = Span { start, end }
    var reach = zone
    for id in visit.destination.occupants { reach = reach.joined(@graph.bookings[id].meeting.span) }
    stages.push(Stage { start: at, end: at + 1, zone, reach })
    start = end
  }

  merged(stages)
}

// Merges stages until none reaches into another's zone.
fn merged(take stages: List<Stage>) -> List<Stage> {
  var apart = List<Stage>()
  for next in take stages {
    var stage = next
    while apart.last() is some(last) and last.reach.overlaps(stage.reach) {
      stage = Stage {
        start: last.start,
        end: stage.end,
        zone: last.zone.joined(stage.zone),
        reach: last.reach.joined(stage.reach),
        fewest_moves: last.fewest_moves + stage.fewest_moves,
      }

      apart.pop()
    }

    apart.push(stage)
  }

  apart
}

// Finds a stage a plan, raises its fewest moves or extends its reach. Returns false if it has no
// plan.
fn Search.advance_stage(edit self, edit stage: Stage, all: [Visit], edit survey: Survey) -> Bool {
  claim follows_answers(old survey, survey)

  visits = all[stage.start..stage.end]
  zone = Zone { span: stage.zone, moves_per_crosser: 0 }
  var round = @round_for(visits, stage.fewest_moves, zone)
  loose = @first_plan(edit round, edit survey) else {
    stage.fewest_moves = round.next_move_limit else return false
    return true
  }

  var reach = stage.zone
  for move in loose.moves { reach = reach.joined(move.meeting.span) }
  stage.plan = if reach == stage.zone {
    loose
  } else {
    round = @round_without_crossers(stage, all)
    @first_plan(edit round, edit survey)
  }

  if stage.plan is none { stage.reach = reach }
  true
}

fn Search.first_plan(edit self, edit round: Round, edit survey: Survey) -> Plan? {
  claim follows_answers(old survey, survey)

  if @resume(edit round, Int.max_value(), edit survey) is :round_over { return none }

  found = round.draft.plan(@graph, survey)
  @steps.spend(steps_to_make(found))
  found
}

// Gives a stage that has a plan the one with the fewest changes of building.
fn Search.improve_stage(edit self, edit stage: Stage, all: [Visit], edit survey: Survey) {
  claim follows_answers(old survey, survey)

  var round = @round_without_crossers(stage, all), best = Shortlist.new(1, "")
  @offer_plans(edit round, edit best, edit survey)
  stage.plan = best.best_first()[0]
}

// Returns a round in which a crosser counts for more moves than can be afforded.
fn Search.round_without_crossers(edit self, stage: Stage, all: [Visit]) -> Round {
  zone = Zone { span: stage.zone, moves_per_crosser: stage.fewest_moves + 1 }
  @round_for(all[stage.start..stage.end], stage.fewest_moves, zone)
}

// Returns the stages' plans as one, or none if any has no plan yet.
fn whole_plan(stages: [Stage]) -> Plan? {
  var moves = List<Move>(), versions = Set<CalendarVersion>()
  for stage in stages {
    found = try stage.plan
    moves.extend(found.moves)
    versions.extend(found.versions)
  }

  Plan { room: try stages[0].plan?.room, moves, versions: versions.keys() }
}
