// Finds a short chain of room changes that frees space for a new meeting.

import ./core/answers { follows_answers, holds_only_answers, reports_failures }
import ./core/campus { Caller, Campus, Canceled, Meeting }
import ./core/plan { Plan }
import ./core/ranking
import ./core/rules { keeps_every_rule }
import ./core/search { Found, Options, Trouble }
import ./core/steps { OutOfSteps, StepCount, Steps }
import ./core/survey { Gap, Survey }

pub data Outcome {
  // The best plans, best first.
  plans: List<Plan>,
  // If there are any gaps, the plans are still safe, but others may have been missed.
  gaps: List<Gap>,
  // Only for a series with no plan and no gap: each room that suits some date, in order of ID.
  trouble: List<Trouble> = [],
}

pub type Problem =
  // The new meeting, or a date of the series, doesn't end after it starts.
  | empty_meeting
  | canceled
  | no_dates
  | overlapping_dates

// Returns the best ways to give `request` a room. It books nothing and moves nothing.
export fn find_plans(caller: Caller, request: Meeting, options: Options) -> Outcome fails Problem {
  // A plan that moves fewer meetings always ranks first, then one in the preferred building, and
  // then one that changes fewer buildings.
  claim if succeeds { ranking.is_ranked(result.plans, options.preferred_building) }
  claim if succeeds { rules.puts_fewer_moves_first(result.plans) }
  claim if succeeds {
    every plan in result.plans { rules.leaves_pinned_meetings(plan) }
  }

  // Each plan keeps every rule, for this meeting, going by what the service said in this call.
  claim if succeeds {
    any checked_search(_, _, survey) returned _ {
      holds_only_answers(survey, caller)
        and every plan in result.plans { keeps_every_rule(plan, request, survey) }
    }
  }

  // Nobody is sent to a room for a time that couldn't be read, or on a version that's in doubt.
  claim if succeeds {
    every plan in result.plans { rules.rests_on_good_reads(plan, request) }
  }

  // A callback's failure never passes for a full campus.
  claim if succeeds { reports_failures(result.gaps) }

  claim (fails :empty_meeting) == (request.span.end <= request.span.start)

  if request.span.is_empty() { fail :empty_meeting }

  var survey = Survey.new(caller, request.span)
  outcome = checked_search(request, options, edit survey) catch Canceled(_) { fail :canceled }
  prove holds_only_answers(survey, caller)
  prove every plan in outcome.plans { rules.rests_on_good_reads(plan, request) } by {
    prove keeps_every_rule(plan, request, survey)
  }

  outcome
}

fn checked_search(request: Meeting, options: Options, edit survey: Survey) -> Outcome {
  claim follows_answers(old survey, survey)
  claim if succeeds {
    ranking.is_ranked(result.plans, options.preferred_building) and reports_failures(result.gaps)
  }

  claim if succeeds {
    every plan in result.plans { keeps_every_rule(plan, request, survey) }
  }

  found = search.best_plans(request, options, edit survey)
  checked(found, [request], survey, options.max_steps)
}

// Returns the best rooms to give all of `dates`, with the best plan for each. It books nothing and
// moves nothing.
export fn find_series_plans(caller: Caller, dates: [Meeting], options: Options) -> Outcome
    fails Problem {
  claim if succeeds { ranking.is_ranked(result.plans, options.preferred_building) }
  claim if succeeds { rules.puts_fewer_moves_first(result.plans) }

  // Each plan's one room is had for every date, by the same rules as for a single meeting. What's
  // left to rule out a double booking is that the dates keep clear of each other.
  claim if succeeds {
    any checked_series_search(_, _, survey) returned _ {
      holds_only_answers(survey, caller) and every plan in result.plans {
        every date in dates { keeps_every_rule(plan, date, survey) }
      }
    }
  }

  claim if succeeds { dates.size > 0 and rules.are_apart(dates) }
  claim if succeeds {
    every plan in result.plans {
      every date in dates { rules.rests_on_good_reads(plan, date) }
    }
  }

  // A callback's failure never passes for a full campus, or for a date that's trouble.
  claim if succeeds { reports_failures(result.gaps) }
  claim if succeeds {
    result.trouble.is_empty() or (result.plans.is_empty() and result.gaps.is_empty())
  }

  // A series is only refused if something is wrong with it, and then before any question.
  claim if fails :no_dates or fails :empty_meeting or fails :overlapping_dates {
    (dates.size == 0 or not rules.are_apart(dates))
      and Campus.calendar never called
      and Campus.suitable_rooms never called
  }

  in_order = valid_series(dates)
  var survey = Survey.for_series(caller, in_order)
  outcome = checked_series_search(in_order, options, edit survey) catch Canceled(_) {
    fail :canceled
  }

  prove holds_only_answers(survey, caller)
  prove every plan in outcome.plans {
    every date in dates { rules.rests_on_good_reads(plan, date) }
  } by {
    prove keeps_every_rule(plan, date, survey)
  }

  outcome
}

// Returns the dates in order of time.
fn valid_series(dates: [Meeting]) -> List<Meeting> fails Problem {
  claim succeeds == (dates.size > 0 and rules.are_apart(dates))
  claim if succeeds {
    every date in dates { result.has(date) }
  }

  if dates.is_empty() { fail :no_dates }
  if dates.any(date => date.span.is_empty()) { fail :empty_meeting }

  in_order = dates.sorted_by(date => date.span.start)
  for at in 1..in_order.size {
    // Once they're in order, a date that clears the one before it clears them all.
    invariant rules.are_apart(in_order[..at])

    if in_order[at].span.start < in_order[at - 1].span.end { fail :overlapping_dates }
  }

  in_order
}

fn checked_series_search(dates: [Meeting], options: Options, edit survey: Survey) -> Outcome {
  claim follows_answers(old survey, survey)
  claim if succeeds {
    ranking.is_ranked(result.plans, options.preferred_building) and reports_failures(result.gaps)
  }

  claim if succeeds {
    every plan in result.plans {
      every date in dates { keeps_every_rule(plan, date, survey) }
    }
  }

  found = search.best_series_plans(dates, options, edit survey)
  checked(found, dates, survey, options.max_steps)
}

// Returns the plans that there are steps enough to check, and the gaps.
fn checked(
  take found: Found,
  requests: [Meeting],
  survey: Survey,
  max_steps: StepCount,
) -> Outcome {
  var plans = found.plans, gaps = survey.gaps
  checked_count = check_plans(plans, requests, survey, max_steps)
  if found.ran_out_of_steps or checked_count < plans.size { gaps.push(:out_of_steps) }
  plans.truncate(checked_count)
  Outcome { plans, gaps, trouble: found.trouble }
}

// Checks plans in order until the steps run out, and returns how many it checked. It has steps of
// its own, since the search may have left none.
fn check_plans(plans: [Plan], requests: [Meeting], survey: Survey, max_steps: StepCount) -> Size {
  claim if succeeds {
    result <= plans.size and every at in 0..result {
      every request in requests { keeps_every_rule(plans[at], request, survey) }
    }
  }

  var steps = Steps.new(survey.caller, max_steps)
  for at, plan in plans {
    is_safe = plan.is_safe(requests, survey, edit steps) catch OutOfSteps(_) { return at }
    if not is_safe { panic("the search made an unsafe plan") }
  }

  plans.size
}
